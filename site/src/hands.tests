// Whatever else is done, and by however many fingers, a hold lasts until its holder lets go.
import test_tabs { BrowserTab, css, wait }
import ./aiming {
  Pointer, arm_2, arm_3, at, beside_the_board, finger, hold_button, left_of_plank, letter_a, mouse,
  number_3, plank, second_finger,
}
import ./helpers { FakeSpeaker, foot, is_held, lean, open_bench, played, select, tempos }
import ./sound/playback { Speaker }

with test_tabs, Speaker = FakeSpeaker {}

test "an arm stays in the finger that holds it, through a Scatter, a Stop or a flick" {
  tab = open_bench("/?table=120")
  arm = at(0.0, -134.0)
  mouse.drag(tab, arm, arm.moved(right: 50.0))
  tab.press_in("Flick metronome 1", each("s", "x", "enter"))
  wait(2s)
  expect played().is_empty() and lean(tab, 1).is_near(26.57, 0.7)
}

test "fingers work at the same time, and an interruption lets go of everything" {
  tab = open_bench()
  finger.press(tab, plank)
  second_finger.tap(tab, left_of_plank)
  second_finger.tap(tab, arm_2)
  Pointer.finger(3).drag(tab, arm_3, arm_3.moved(right: 50.0))
  wait(1s)
  expect foot(tab, "board-a").0 == 0.0
  expect played().map(it => it.number) == [2, 2]
  tab.cancel_touch()
  wait(1s)
  expect foot(tab, "board-a").0 != 0.0 and played().any(it => it.number == 3)
}

// Those that change where the pieces are drawn come last.
type Meddling =
  | scatter
  | stop
  | knock
  | pause
  | flick
  | pull
  | slide
  | share_board
  | carry_board
  | carry
  | add
  | move
  | undo
  | remove

fn meddle(tab: BrowserTab, meddling: Meddling) {
  select(tab, "Metronome 1")
  match meddling {
    :scatter => tab.press("s")
    :stop => tab.press("x")
    :knock => tab.press("k")
    :pause => for _ in 0..2 { tab.press("p") }
    :flick => second_finger.drag_and_drop(tab, arm_3, arm_3)
    :pull => second_finger.drag_and_drop(tab, arm_3, arm_3.moved(right: 50.0))
    :slide => second_finger.drag_and_drop(tab, arm_3, arm_3.moved(down: 30.0))
    :carry => second_finger.drag_and_drop(tab, number_3, beside_the_board)
    :share_board =>
      second_finger.drag_and_drop(tab, left_of_plank, left_of_plank.moved(right: 20.0))
    :carry_board => second_finger.drag_and_drop(tab, letter_a, letter_a.moved(down: -30.0))
    :add => for label in ["Add a metronome", "Add a board"] { tab.press_in(label, "enter") }
    :move => tab.type("Stands on", "On the table")
    :remove => tab.press("delete")
    :undo => {
      tab.type("Weight", "90")
      tab.press_in("Undo", "enter")
    }
  }
}

fn expect_held_throughout(tab: BrowserTab) {
  for meddling in Meddling.all {
    meddle(tab, meddling)
    wait(500ms)
    expect (meddling, is_held(tab)) == (meddling, true)
  }

  // The meddling did happen: 3 was tuned and carried off, 6 was added and 1 was removed.
  expect tempos(tab) == "121 122 118 119 152"
}

test "a finger holds its board until it lifts, whatever else is done" {
  set_time_limit(120s)
  tab = open_bench()
  finger.press(tab, plank)
  tab.press_in("Hold board A", "enter")
  tab.press_in("Let go of board A", "enter")
  expect_held_throughout(tab)
  finger.lift(tab)
  expect not is_held(tab)
}

// Even a selection puts the hold in `bench.settled`, which would hide a slip back to that.
test "a finger holds its board through a command that's the very first thing done" {
  set_time_limit(120s)
  tab = open_bench()
  tab.click("Start them")
  wait(3s)
  finger.press(tab, plank)
  match each("x", "s", "k", "p", "m", "ctrl+z", "Stop all", "Scatter", "Pause", "Copy a link") {
    label if label[0] is 'A'..='Z' => tab.press_in(label, "enter")
    key => tab.press(key)
  }

  wait(500ms)
  expect is_held(tab)
  finger.lift(tab)
  expect not is_held(tab)
}

test "a clamp holds its board until it's taken off, whatever else is done" {
  set_time_limit(120s)
  tab = open_bench()
  tab.press_in("Hold board A", "enter")
  expect_held_throughout(tab)
  tab.press_in("Let go of board A", "enter")
  expect not is_held(tab)
}

test "a finger whose board has gone has no hold on the next board with that letter" {
  tab = open_bench("/?table=")
  tab.click("Add a board")
  short_plank = at(100.0, plank.y)
  finger.press(tab, short_plank)
  tab.press(each("delete", "ctrl+z"))
  expect tab.count(css("#board-a")) == 0
  tab.press_in("Add a board", "enter")
  finger.move(tab, short_plank.moved(right: 20.0))
  expect tab.count(css("#board-a")) == 1 and tab.count(css(".clamp")) == 0
}

test "leaving the window lets go of a board, since the button's release won't be reported" {
  tab = open_bench()
  mouse.rest_on(tab, plank)
  expect is_held(tab)
  tab.hide()
  tab.show()
  expect not is_held(tab)
}

test "a board stays held when one of two thumbs lifts, or if the other has tapped Hold" {
  tab = open_bench()
  finger.press(tab, plank)
  if each(true, false) {
    second_finger.press(tab, left_of_plank)
  } else {
    second_finger.drag_and_drop(tab, hold_button, hold_button)
  }

  finger.lift(tab)
  expect is_held(tab)
}

test "a second finger can't roll a board until the first has lifted, and doesn't jerk it then" {
  tab = open_bench()
  finger.press(tab, plank)
  second_finger.drag(tab, left_of_plank, left_of_plank.moved(right: 50.0))
  finger.lift(tab)
  second_finger.move(tab, left_of_plank.moved(right: 49.0))
  wait(700ms)
  expect foot(tab, "board-a").0 == 0.0
  second_finger.move(tab, left_of_plank.moved(right: 36.0))
  wait(700ms)
  expect foot(tab, "board-a").0.is_near(-14.0, 1.0)
}

type Touch = plank | hold_button | letter

test "a board is held just while it's clamped or has a finger on it, as fingers come and go" {
  set_time_limit(120s)
  tab = open_bench()
  var touches = Map<Int, Touch>(), is_clamped = false
  for step in 0..80 {
    number = 1 + Random.below(3)
    if touches.swap_remove(number) is some(touch) {
      Pointer.finger(number).lift(tab)
      if touch == :hold_button { is_clamped = not is_clamped }
    } else {
      touch = Touch.all[Random.below(3)]
      aim = match touch {
        :plank => at(70.0 * F64(number), plank.y)
        :hold_button => hold_button.moved(right: 10.0 * F64(number))
        :letter => letter_a.moved(right: 10.0 * F64(number - 2))
      }

      Pointer.finger(number).press(tab, aim)
      touches[number] = touch
    }

    expect (step, is_held(tab)) == (step, is_clamped or touches.values().has(:plank))
  }
}

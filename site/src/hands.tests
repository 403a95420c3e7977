import test_tabs { BrowserTab, css, wait }
import ./aiming {
  Pointer, arm_2, arm_3, at, beside_the_board, finger, hold_button, left_of_plank, letter_a, mouse,
  number_3, number_5, on_button, plank, second_finger, wall,
}
import ./helpers {
  FakeSpeaker, desktop, drawn_camps, foot, is_held, lean, open_bench, phone, played, resize, select,
  tempos,
}
import ./sound/playback { Speaker }

with test_tabs, Speaker = FakeSpeaker {}

test "a tap starts one arm, and its recoil only reaches the rest once the board is let go" {
  tab = open_bench()
  tab.click("Hold board A")
  tab.click("Flick metronome 3")
  wait(2s)
  expect played().map(it => it.number) == [3, 3, 3, 3]
  expect lean(tab, 2) == 0.0 and foot(tab, "board-a") == (0.0, 0.0)
  tab.click("Let go of board A")
  wait(1s)
  expect lean(tab, 2) != 0.0 and foot(tab, "board-a").0 != 0.0
}

test "an arm that's pulled aside waits in silence, and swings when it's let go" {
  tab = open_bench()
  tab.click("Pause")
  above_pivot = arm_3.moved(down: 2.0)
  mouse.drag(tab, above_pivot, above_pivot.moved(right: 50.0))
  wait(1s)

  // The pointer is 50 across and 100 up from the pivot.
  expect lean(tab, 3).is_near(26.57, 0.7) and played().is_empty()
  mouse.lift(tab)
  wait(400ms)
  expect played().size == 1
}

test "an arm stays in the finger that holds it, through a Scatter, a Stop or a flick" {
  tab = open_bench("/?table=120")
  arm = at(0.0, -134.0)
  mouse.drag(tab, arm, arm.moved(right: 50.0))
  tab.press_in("Flick metronome 1", each("s", "x", "enter"))
  wait(2s)
  expect played().is_empty() and lean(tab, 1).is_near(26.57, 0.7)
}

test "sliding a weight down quickens it, as far as the end of its scale" {
  tab = open_bench()
  tempo = css("#metronome-3 .tempo")
  mouse.drag(tab, arm_3, arm_3.moved(down: 20.0))

  // The first four pixels are slack, and the other 16 are 24 beats.
  expect tab.texts(tempo) == ["144"]
  mouse.move(tab, arm_3.moved(right: 90.0, down: 200.0))
  expect tab.texts(tempo) == ["200"]
  mouse.move(tab, arm_3.moved(down: -80.0))
  mouse.lift(tab)
  wait(500ms)
  expect tab.texts(tempo) == ["60"] and lean(tab, 3) == 0.0
  expect tab.attribute(css("#metronome-3 .weight"), "transform") == "translate(0 -138)"
}

fn third_tempo(tab: BrowserTab) -> Int {
  tab.texts(css("#metronome-3 .tempo"))[0].to_int() else panic("not a tempo")
}

// How much of the picture one pixel of the screen is.
fn pixel_size(tab: BrowserTab) -> F64 { 122.0 / tab.bounding_box("Flick metronome 3").width }

test "a weight that's dragged a pixel at a time sets out from where it stands, and is one Undo" {
  set_time_limit(120s)
  (name, screen, pointer) = each(("rebel", phone, finger), ("crowd", desktop, mouse))
  tab = open_bench("/?experiment={name}")
  resize(tab, screen)
  (pixel, first) = (pixel_size(tab), third_tempo(tab))
  weight = at(foot(tab, "metronome-3").0, -180.0)
  pointer.rest_on(tab, weight)
  var seen: List<Int> = [first]
  for pixels in List.filled_by(16, i => F64(i + 1)) + [60.0, -30.0] {
    pointer.move(tab, weight.moved(down: -pixels * pixel))
    seen.push(third_tempo(tab))
  }

  for i in 1..=16 { expect 0 <= seen[i - 1] - seen[i] <= 4 }
  expect seen[16] < first - 20 and seen[17..] == [60, 200]
  pointer.lift(tab)
  tab.click("Undo")
  expect third_tempo(tab) == first and tab.is_disabled("Undo")
}

test "a board follows the hand that rolls it, and shakes its arms" {
  tab = open_bench()
  mouse.drag(tab, plank, plank.moved(right: 14.0))
  wait(700ms)
  expect foot(tab, "board-a").0.is_near(14.0, 1.0) and lean(tab, 1) != 0.0
  expect foot(tab, "metronome-3").0 == foot(tab, "board-a").0
  expect tab.count(css(".clamp")) == 1
  mouse.lift(tab)
  expect tab.count(css(".clamp")) == 0
}

test "fingers work at the same time, and an interruption lets go of everything" {
  tab = open_bench()
  finger.press(tab, plank)
  second_finger.tap(tab, left_of_plank)
  second_finger.tap(tab, arm_2)
  Pointer.finger(3).drag(tab, arm_3, arm_3.moved(right: 50.0))
  wait(1s)
  expect foot(tab, "board-a").0 == 0.0
  expect played().map(it => it.number) == [2, 2]
  tab.cancel_touch()
  wait(1s)
  expect foot(tab, "board-a").0 != 0.0 and played().any(it => it.number == 3)
}

test "a press that slides off the Hold button does nothing" {
  tab = open_bench()
  mouse.drag_and_drop(tab, hold_button, hold_button.moved(right: 200.0))
  expect tab.is_visible("Hold board A")
}

test "holding the bridge, by the keyboard, splits one camp into two" {
  set_time_limit(120s)
  tab = open_bench()
  tab.click("The bridge")
  wait(35s)
  expect drawn_camps(tab) == [[1, 2, 3, 4, 5, 6]]
  tab.press_in("Hold board A", "enter")
  wait(12s)
  expect drawn_camps(tab) == [[1, 2, 3], [4, 5, 6]]
}

test "a metronome is carried to where the arrow points" {
  tab = open_bench()
  mouse.drag(tab, number_3, beside_the_board)
  expect foot(tab, "metronome-3").0.is_near(380.0, 1.0)
  expect tab.attribute(css(".landing"), "d")?.starts_with("M 327 0 ") == true
  mouse.lift(tab)
  expect foot(tab, "metronome-3") == (288.0, 0.0) and tab.count(css(".landing")) == 0
}

test "a board carries its riders, and goes back if the carrying is interrupted" {
  tab = open_bench()
  finger.drag(tab, letter_a, letter_a.moved(down: -30.0))
  expect foot(tab, "metronome-3").1.is_near(-94.0, 1.0)
  tab.cancel_touch()
  expect foot(tab, "metronome-3") == (0.0, -64.0)
}

test "a board that's held up by its letter passes nothing on" {
  tab = open_bench()
  mouse.drag(tab, letter_a, letter_a.moved(down: -40.0))
  tab.press_in("Flick metronome 3", "enter")
  wait(2s)
  expect lean(tab, 3) != 0.0 and lean(tab, 2) == 0.0
  mouse.lift(tab)
  wait(1s)
  expect lean(tab, 2) != 0.0
}

test "a tap on a label selects its piece, and one on the wall brings back the guide" {
  tab = open_bench()
  tab.click("Flick metronome 2")
  expect tab.is_visible("Meddle with it")
  tab.click("Metronome 4")
  expect tab.value("Weight") == "122" and tab.name_of(css(".selected")) == "Metronome 4"
  mouse.rest_on(tab, wall)
  expect tab.is_visible("Meddle with it")
}

test "a wobbly tap on a phone is still a flick" {
  tab = open_bench()
  tab.resize(390, 800)
  finger.drag_and_drop(tab, arm_3, arm_3.moved(down: 12.0))
  wait(500ms)
  expect tab.texts(css("#metronome-3 .tempo")) == ["120"] and played().size == 1
}

test "a long board is stacked on the short one that the pointer is over" {
  tab = open_bench()
  tab.click("Add a board")
  (letter, over_board_b) = (at(-470.0, -52.0), at(350.0, -120.0))
  mouse.drag_and_drop(tab, letter, over_board_b)
  expect foot(tab, "board-b") == (0.0, 0.0) and foot(tab, "board-a") == (0.0, -64.0)
}

// Those that change where the pieces are drawn come last.
type Meddling =
  | scatter
  | stop
  | knock
  | pause
  | flick
  | pull
  | slide
  | share_board
  | carry_board
  | carry
  | add
  | move
  | undo
  | remove

fn meddle(tab: BrowserTab, meddling: Meddling) {
  select(tab, "Metronome 1")
  match meddling {
    :scatter => tab.press("s")
    :stop => tab.press("x")
    :knock => tab.press("k")
    :pause => for _ in 0..2 { tab.press("p") }
    :flick => second_finger.drag_and_drop(tab, arm_3, arm_3)
    :pull => second_finger.drag_and_drop(tab, arm_3, arm_3.moved(right: 50.0))
    :slide => second_finger.drag_and_drop(tab, arm_3, arm_3.moved(down: 30.0))
    :carry => second_finger.drag_and_drop(tab, number_3, beside_the_board)
    :share_board =>
      second_finger.drag_and_drop(tab, left_of_plank, left_of_plank.moved(right: 20.0))
    :carry_board => second_finger.drag_and_drop(tab, letter_a, letter_a.moved(down: -30.0))
    :add => for label in ["Add a metronome", "Add a board"] { tab.press_in(label, "enter") }
    :move => tab.type("Stands on", "On the table")
    :remove => tab.press("delete")
    :undo => {
      tab.type("Weight", "90")
      tab.press_in("Undo", "enter")
    }
  }
}

fn expect_held_throughout(tab: BrowserTab) {
  for meddling in Meddling.all {
    meddle(tab, meddling)
    wait(500ms)
    expect (meddling, is_held(tab)) == (meddling, true)
  }

  // The meddling did happen: 3 was tuned and carried off, 6 was added and 1 was removed.
  expect tempos(tab) == "121 122 118 119 152"
}

test "a finger holds its board until it lifts, whatever else is done" {
  set_time_limit(120s)
  tab = open_bench()
  finger.press(tab, plank)
  tab.press_in("Hold board A", "enter")
  tab.press_in("Let go of board A", "enter")
  expect_held_throughout(tab)
  finger.lift(tab)
  expect not is_held(tab)
}

// Even a selection puts the hold in `bench.settled`, which would hide a slip back to that.
test "a finger holds its board through a command that's the very first thing done" {
  set_time_limit(120s)
  tab = open_bench()
  tab.click("Start them")
  wait(3s)
  finger.press(tab, plank)
  match each("x", "s", "k", "p", "m", "ctrl+z", "Stop all", "Scatter", "Pause", "Copy a link") {
    label if label[0] is 'A'..='Z' => tab.press_in(label, "enter")
    key => tab.press(key)
  }

  wait(500ms)
  expect is_held(tab)
  finger.lift(tab)
  expect not is_held(tab)
}

test "a clamp holds its board until it's taken off, whatever else is done" {
  set_time_limit(120s)
  tab = open_bench()
  tab.press_in("Hold board A", "enter")
  expect_held_throughout(tab)
  tab.press_in("Let go of board A", "enter")
  expect not is_held(tab)
}

test "a finger whose board has gone has no hold on the next board with that letter" {
  tab = open_bench("/?table=")
  tab.click("Add a board")
  short_plank = at(100.0, plank.y)
  finger.press(tab, short_plank)
  tab.press(each("delete", "ctrl+z"))
  expect tab.count(css("#board-a")) == 0
  tab.press_in("Add a board", "enter")
  finger.move(tab, short_plank.moved(right: 20.0))
  expect tab.count(css("#board-a")) == 1 and tab.count(css(".clamp")) == 0
}

test "a board isn't rolled when the picture is rescaled under the finger that holds it" {
  tab = open_bench()
  tab.resize(390, 800)
  finger.press(tab, plank)
  tab.press_in("Add a metronome", "enter")

  // The picture was 818 wide and is now 940, so this is within two pixels of where it went down.
  finger.move(tab, plank.moved(right: 26.0, down: -12.0))
  wait(1s)
  expect foot(tab, "board-a") == (0.0, 0.0)
}

test "a weight isn't slid when the picture is rescaled under a finger that rests on it" {
  tab = open_bench()
  tab.resize(390, 800)
  finger.press(tab, arm_3)
  tab.press_in("Add a board", "enter")

  // The picture was 818 wide and is now 1152, so this is within two pixels of where it went down.
  finger.move(tab, arm_3.moved(down: -93.0))
  expect tempos(tab) == "119 121 120 122 118"
}

test "a tap on any handle is still a tap if the picture is rescaled in the middle of it" {
  tab = open_bench()
  tab.resize(390, 800)
  (handle, aim) = each(
    ("number", number_5),
    ("letter", letter_a),
    ("arm", arm_3),
    ("Hold", hold_button.moved(right: 40.0, down: -10.0)),
  )
  finger.press(tab, aim)
  tab.press_in("Add a board", "enter")

  // It shrinks toward the middle of its bottom edge, which is at y = 34.
  scale = 1152.0 / 818.0
  finger.move(tab, at(aim.x * scale + 4.0, (aim.y - 34.0) * scale + 34.0))
  expect tab.count(css(".carried")) == 0
  finger.lift(tab)
  expect tempos(tab) == "119 121 120 122 118"
  expect tab.is_visible("Scatter") == (handle == "arm") and is_held(tab) == (handle == "Hold")
}

test "leaving the window lets go of a board, since the button's release won't be reported" {
  tab = open_bench()
  mouse.rest_on(tab, plank)
  expect is_held(tab)
  tab.hide()
  tab.show()
  expect not is_held(tab)
}

test "a board stays held when one of two thumbs lifts, or if the other has tapped Hold" {
  tab = open_bench()
  finger.press(tab, plank)
  if each(true, false) {
    second_finger.press(tab, left_of_plank)
  } else {
    second_finger.drag_and_drop(tab, hold_button, hold_button)
  }

  finger.lift(tab)
  expect is_held(tab)
}

test "a phone's Hold button takes a tap while another finger is on the board" {
  tab = open_bench()
  resize(tab, phone)
  finger.press(tab, plank)
  second_finger.tap(tab, on_button("Hold board A"))
  finger.lift(tab)
  expect is_held(tab)
}

test "a phone's Hold button takes a mouse or a key, and ignores a finger that slides off" {
  tab = open_bench()
  resize(tab, phone)
  button = on_button("Hold board A")
  finger.drag_and_drop(tab, button, button.moved(right: 130.0))
  expect not is_held(tab)
  tab.click("Hold board A")
  tab.press_in("Let go of board A", "enter")
  expect not is_held(tab)
  tab.key_down("right")
  expect is_held(tab)
}

test "a second finger can't roll a board until the first has lifted, and doesn't jerk it then" {
  tab = open_bench()
  finger.press(tab, plank)
  second_finger.drag(tab, left_of_plank, left_of_plank.moved(right: 50.0))
  finger.lift(tab)
  second_finger.move(tab, left_of_plank.moved(right: 49.0))
  wait(700ms)
  expect foot(tab, "board-a").0 == 0.0
  second_finger.move(tab, left_of_plank.moved(right: 36.0))
  wait(700ms)
  expect foot(tab, "board-a").0.is_near(-14.0, 1.0)
}

type Touch = plank | hold_button | letter

test "a board is held just while it's clamped or has a finger on it, as fingers come and go" {
  set_time_limit(120s)
  tab = open_bench()
  var touches = Map<Int, Touch>(), is_clamped = false
  for step in 0..80 {
    number = 1 + Random.below(3)
    if touches.swap_remove(number) is some(touch) {
      Pointer.finger(number).lift(tab)
      if touch == :hold_button { is_clamped = not is_clamped }
    } else {
      touch = Touch.all[Random.below(3)]
      aim = match touch {
        :plank => at(70.0 * F64(number), plank.y)
        :hold_button => hold_button.moved(right: 10.0 * F64(number))
        :letter => letter_a.moved(right: 10.0 * F64(number - 2))
      }

      Pointer.finger(number).press(tab, aim)
      touches[number] = touch
    }

    expect (step, is_held(tab)) == (step, is_clamped or touches.values().has(:plank))
  }
}

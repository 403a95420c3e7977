// In the first experiment, metronome 3 stands in the middle of the picture, on a board whose top is
// at y = -64. Its neighbors are 122 to each side.
import test_tabs { BrowserTab, css, wait }
import ./helpers {
  FakeSpeaker, drag_from, drawn_camps, foot, lean, open_bench, select, stage, tempos,
}
import ./sound/playback { Speaker }

with test_tabs, Speaker = FakeSpeaker {}

test "a tap starts one arm, and its recoil only reaches the rest once the board is let go" {
  tab = open_bench()
  tab.click("Hold board A")
  tab.click("Flick metronome 3")
  wait(2s)
  expect Speaker.play.calls.map(call => call.args.tick.number) == [3, 3, 3, 3]
  expect lean(tab, 2) == 0.0 and foot(tab, "board-a") == (0.0, 0.0)
  tab.click("Let go of board A")
  wait(1s)
  expect lean(tab, 2) != 0.0 and foot(tab, "board-a").0 != 0.0
}

test "an arm that's pulled aside waits in silence, and swings when it's let go" {
  tab = open_bench()
  tab.click("Pause")
  drag_from(tab, (0.0, -198.0), (50.0, -198.0))
  wait(1s)

  // The pointer is 50 across and 100 up from the pivot.
  expect lean(tab, 3).is_near(26.57, 0.7) and Speaker.play.calls.is_empty()
  tab.pointer_up()
  wait(400ms)
  expect Speaker.play.calls.size == 1
}

test "an arm stays in the finger that holds it, through a Scatter, a Stop or a flick" {
  tab = open_bench("/?table=120")
  drag_from(tab, (0.0, -134.0), (50.0, -134.0))
  tab.press_in("Flick metronome 1", each("s", "x", "enter"))
  wait(2s)
  expect Speaker.play.calls.is_empty() and lean(tab, 1).is_near(26.57, 0.7)
}

test "sliding a weight down quickens it, as far as the end of its scale" {
  tab = open_bench()
  tempo = css("#metronome-3 .tempo")
  drag_from(tab, (0.0, -200.0), (0.0, -180.0))

  // The first four pixels are slack, and the other 16 are 24 beats.
  expect tab.texts(tempo) == ["144"]
  tab.point_at(css(stage), 90.0, 0.0)
  expect tab.texts(tempo) == ["200"]
  tab.point_at(css(stage), 0.0, -280.0)
  tab.pointer_up()
  wait(500ms)
  expect tab.texts(tempo) == ["60"] and lean(tab, 3) == 0.0
  expect tab.attribute(css("#metronome-3 .weight"), "transform") == "translate(0 -138)"
}

fn third_tempo(tab: BrowserTab) -> Int {
  tab.texts(css("#metronome-3 .tempo"))[0].to_int() else panic("not a tempo")
}

// How much of the picture one pixel of the screen is.
fn pixel_size(tab: BrowserTab) -> F64 { 122.0 / tab.bounding_box("Flick metronome 3").width }

test "a weight that's dragged a pixel at a time sets out from where it stands, and is one Undo" {
  set_time_limit(120s)
  (name, width, height, is_touch) = each(("rebel", 390, 844, true), ("crowd", 1280, 800, false))
  tab = open_bench("/?experiment={name}")
  tab.resize(width, height)
  (x, pixel, first) = (foot(tab, "metronome-3").0, pixel_size(tab), third_tempo(tab))
  if is_touch {
    tab.finger_down(css(stage), x, -180.0)
  } else {
    drag_from(tab, (x, -180.0), (x, -180.0))
  }

  var seen: List<Int> = [first]
  for pixels in List.filled_by(16, i => F64(i + 1)) + [60.0, -30.0] {
    y = -180.0 - pixels * pixel
    if is_touch { tab.finger_move(css(stage), x, y) } else { tab.point_at(css(stage), x, y) }
    seen.push(third_tempo(tab))
  }

  for i in 1..=16 { expect 0 <= seen[i - 1] - seen[i] <= 4 }
  expect seen[16] < first - 20 and seen[17..] == [60, 200]
  if is_touch { tab.finger_up() } else { tab.pointer_up() }
  tab.click("Undo")
  expect third_tempo(tab) == first and tab.is_disabled("Undo")
}

test "a board follows the hand that rolls it, and shakes its arms" {
  tab = open_bench()
  drag_from(tab, (150.0, -50.0), (164.0, -50.0))
  wait(700ms)
  expect foot(tab, "board-a").0.is_near(14.0, 1.0) and lean(tab, 1) != 0.0
  expect foot(tab, "metronome-3").0 == foot(tab, "board-a").0
  expect tab.count(css(".clamp")) == 1
  tab.pointer_up()
  expect tab.count(css(".clamp")) == 0
}

test "fingers work at the same time, and an interruption lets go of everything" {
  tab = open_bench()
  tab.finger_down(css(stage), 150.0, -50.0, finger: 1)
  tab.finger_down(css(stage), -150.0, -50.0, finger: 2)
  tab.finger_up(finger: 2)
  tab.finger_down(css(stage), -122.0, -200.0, finger: 2)
  tab.finger_up(finger: 2)
  tab.finger_down(css(stage), 0.0, -200.0, finger: 3)
  tab.finger_move(css(stage), 50.0, -200.0, finger: 3)
  wait(1s)
  expect foot(tab, "board-a").0 == 0.0
  expect Speaker.play.calls.map(call => call.args.tick.number) == [2, 2]
  tab.cancel_touch()
  wait(1s)
  expect foot(tab, "board-a").0 != 0.0
    and Speaker.play.calls.any(call => call.args.tick.number == 3)
}

test "a press that slides off the Hold button does nothing" {
  tab = open_bench()
  drag_from(tab, (0.0, -20.0), (200.0, -20.0))
  tab.pointer_up()
  expect tab.is_visible("Hold board A")
}

test "holding the bridge, by the keyboard, splits one camp into two" {
  set_time_limit(120s)
  tab = open_bench()
  tab.click("The bridge")
  wait(35s)
  expect drawn_camps(tab) == [[1, 2, 3, 4, 5, 6]]
  tab.press_in("Hold board A", "enter")
  wait(12s)
  expect drawn_camps(tab) == [[1, 2, 3], [4, 5, 6]]
}

test "a metronome is carried to where the arrow points" {
  tab = open_bench()
  drag_from(tab, (0.0, -88.0), (380.0, -30.0))
  expect foot(tab, "metronome-3").0.is_near(380.0, 1.0)
  expect tab.attribute(css(".landing"), "d")?.starts_with("M 327 0 ") == true
  tab.pointer_up()
  expect foot(tab, "metronome-3") == (288.0, 0.0) and tab.count(css(".landing")) == 0
}

test "a board carries its riders, and goes back if the carrying is interrupted" {
  tab = open_bench()
  tab.finger_down(css(stage), -305.0, -52.0)
  tab.finger_move(css(stage), -305.0, -82.0)
  expect foot(tab, "metronome-3").1.is_near(-94.0, 1.0)
  tab.cancel_touch()
  expect foot(tab, "metronome-3") == (0.0, -64.0)
}

test "a board that's held up by its letter passes nothing on" {
  tab = open_bench()
  drag_from(tab, (-305.0, -52.0), (-305.0, -92.0))
  tab.press_in("Flick metronome 3", "enter")
  wait(2s)
  expect lean(tab, 3) != 0.0 and lean(tab, 2) == 0.0
  tab.pointer_up()
  wait(1s)
  expect lean(tab, 2) != 0.0
}

test "a tap on a label selects its piece, and one on the wall brings back the guide" {
  tab = open_bench()
  tab.click("Flick metronome 2")
  expect tab.is_visible("Meddle with it")
  tab.click("Metronome 4")
  expect tab.value("Weight") == "122" and tab.name_of(css(".selected")) == "Metronome 4"
  drag_from(tab, (370.0, -200.0), (370.0, -200.0))
  expect tab.is_visible("Meddle with it")
}

test "a wobbly tap on a phone is still a flick" {
  tab = open_bench()
  tab.resize(390, 800)
  tab.finger_down(css(stage), 0.0, -200.0)
  tab.finger_move(css(stage), 0.0, -188.0)
  tab.finger_up()
  wait(500ms)
  expect tab.texts(css("#metronome-3 .tempo")) == ["120"] and Speaker.play.calls.size == 1
}

test "a long board is stacked on the short one that the pointer is over" {
  tab = open_bench()
  tab.click("Add a board")
  drag_from(tab, (-470.0, -52.0), (350.0, -120.0))
  tab.pointer_up()
  expect foot(tab, "board-b") == (0.0, 0.0) and foot(tab, "board-a") == (0.0, -64.0)
}

// Those that change where the pieces are drawn come last.
type Meddling =
  | scatter
  | stop
  | knock
  | pause
  | flick
  | pull
  | slide
  | share_board
  | carry_board
  | carry
  | add
  | move
  | undo
  | remove

fn second_finger(tab: BrowserTab, from: (F64, F64), to: (F64, F64)) {
  tab.finger_down(css(stage), from.0, from.1, finger: 2)
  tab.finger_move(css(stage), to.0, to.1, finger: 2)
  tab.finger_up(finger: 2)
}

fn meddle(tab: BrowserTab, meddling: Meddling) {
  select(tab, "Metronome 1")
  match meddling {
    :scatter => tab.press("s")
    :stop => tab.press("x")
    :knock => tab.press("k")
    :pause => for _ in 0..2 { tab.press("p") }
    :flick => second_finger(tab, (0.0, -200.0), (0.0, -200.0))
    :pull => second_finger(tab, (0.0, -200.0), (50.0, -200.0))
    :slide => second_finger(tab, (0.0, -200.0), (0.0, -170.0))
    :carry => second_finger(tab, (0.0, -88.0), (380.0, -30.0))
    :share_board => second_finger(tab, (-150.0, -50.0), (-130.0, -50.0))
    :carry_board => second_finger(tab, (-305.0, -52.0), (-305.0, -82.0))
    :add => for label in ["Add a metronome", "Add a board"] { tab.press_in(label, "enter") }
    :move => tab.type("Stands on", "On the table")
    :remove => tab.press("delete")
    :undo => {
      tab.type("Weight", "90")
      tab.press_in("Undo", "enter")
    }
  }
}

// The clamp is drawn for a finger's hold too.
fn is_held(tab: BrowserTab) -> Bool { tab.count(css("#board-a .clamp")) == 1 }

fn expect_held_throughout(tab: BrowserTab) {
  for meddling in Meddling.all {
    meddle(tab, meddling)
    wait(500ms)
    expect (meddling, is_held(tab)) == (meddling, true)
  }

  // The meddling did happen: 3 was tuned and carried off, 6 was added and 1 was removed.
  expect tempos(tab) == "121 122 118 119 152"
}

test "a finger holds its board until it lifts, whatever else is done" {
  set_time_limit(120s)
  tab = open_bench()
  tab.finger_down(css(stage), 150.0, -50.0)
  tab.press_in("Hold board A", "enter")
  tab.press_in("Let go of board A", "enter")
  expect_held_throughout(tab)
  tab.finger_up()
  expect not is_held(tab)
}

// Even a selection puts the hold in `bench.settled`, which would hide a slip back to that.
test "a finger holds its board through a command that's the very first thing done" {
  set_time_limit(120s)
  tab = open_bench()
  tab.click("Start them")
  wait(3s)
  tab.finger_down(css(stage), 150.0, -50.0)
  match each("x", "s", "k", "p", "m", "ctrl+z", "Stop all", "Scatter", "Pause", "Copy a link") {
    label if label[0] is 'A'..='Z' => tab.press_in(label, "enter")
    key => tab.press(key)
  }

  wait(500ms)
  expect is_held(tab)
  tab.finger_up()
  expect not is_held(tab)
}

test "a clamp holds its board until it's taken off, whatever else is done" {
  set_time_limit(120s)
  tab = open_bench()
  tab.press_in("Hold board A", "enter")
  expect_held_throughout(tab)
  tab.press_in("Let go of board A", "enter")
  expect not is_held(tab)
}

test "a finger whose board has gone has no hold on the next board with that letter" {
  tab = open_bench("/?table=")
  tab.click("Add a board")
  tab.finger_down(css(stage), 100.0, -50.0)
  tab.press(each("delete", "ctrl+z"))
  expect tab.count(css("#board-a")) == 0
  tab.press_in("Add a board", "enter")
  tab.finger_move(css(stage), 120.0, -50.0)
  expect tab.count(css("#board-a")) == 1 and tab.count(css(".clamp")) == 0
}

test "a board isn't rolled when the picture is rescaled under the finger that holds it" {
  tab = open_bench()
  tab.resize(390, 800)
  tab.finger_down(css(stage), 150.0, -50.0)
  tab.press_in("Add a metronome", "enter")

  // The picture was 818 wide and is now 940, so this is within two pixels of where it went down.
  tab.finger_move(css(stage), 176.0, -62.0)
  wait(1s)
  expect foot(tab, "board-a") == (0.0, 0.0)
}

test "a weight isn't slid when the picture is rescaled under a finger that rests on it" {
  tab = open_bench()
  tab.resize(390, 800)
  tab.finger_down(css(stage), 0.0, -200.0)
  tab.press_in("Add a board", "enter")

  // The picture was 818 wide and is now 1152, so this is within two pixels of where it went down.
  tab.finger_move(css(stage), 0.0, -293.0)
  expect tempos(tab) == "119 121 120 122 118"
}

test "a tap on any handle is still a tap if the picture is rescaled in the middle of it" {
  tab = open_bench()
  tab.resize(390, 800)
  (handle, x, y) = each(
    ("number", 244.0, -88.0),
    ("letter", -305.0, -52.0),
    ("arm", 0.0, -200.0),
    ("Hold", 40.0, -30.0),
  )
  tab.finger_down(css(stage), x, y)
  tab.press_in("Add a board", "enter")

  // It shrinks toward the middle of its bottom edge, which is at y = 34.
  scale = 1152.0 / 818.0
  tab.finger_move(css(stage), x * scale + 4.0, (y - 34.0) * scale + 34.0)
  expect tab.count(css(".carried")) == 0
  tab.finger_up()
  expect tempos(tab) == "119 121 120 122 118"
  expect tab.is_visible("Scatter") == (handle == "arm") and is_held(tab) == (handle == "Hold")
}

test "leaving the window lets go of a board, since the button's release won't be reported" {
  tab = open_bench()
  drag_from(tab, (150.0, -50.0), (150.0, -50.0))
  expect is_held(tab)
  tab.hide()
  tab.show()
  expect not is_held(tab)
}

test "a board stays held when one of two thumbs lifts, or if the other has tapped Hold" {
  tab = open_bench()
  tab.finger_down(css(stage), 150.0, -50.0)
  if each(true, false) {
    tab.finger_down(css(stage), -150.0, -50.0, finger: 2)
  } else {
    second_finger(tab, (0.0, -20.0), (0.0, -20.0))
  }

  tab.finger_up()
  expect is_held(tab)
}

test "a phone's Hold button takes a tap while another finger is on the board" {
  tab = open_bench()
  tab.resize(390, 844)
  tab.finger_down(css(stage), 150.0, -50.0)
  tab.finger_down("Hold board A", 20.0, 15.0, finger: 2)
  tab.finger_up(finger: 2)
  tab.finger_up()
  expect is_held(tab)
}

test "a phone's Hold button takes a mouse or a key, and ignores a finger that slides off" {
  tab = open_bench()
  tab.resize(390, 844)
  tab.finger_down("Hold board A", 20.0, 15.0)
  tab.finger_move("Hold board A", 150.0, 15.0)
  tab.finger_up()
  expect not is_held(tab)
  tab.click("Hold board A")
  tab.press_in("Let go of board A", "enter")
  expect not is_held(tab)
  tab.key_down("right")
  expect is_held(tab)
}

test "a second finger can't roll a board until the first has lifted, and doesn't jerk it then" {
  tab = open_bench()
  tab.finger_down(css(stage), 150.0, -50.0)
  tab.finger_down(css(stage), -150.0, -50.0, finger: 2)
  tab.finger_move(css(stage), -100.0, -50.0, finger: 2)
  tab.finger_up()
  tab.finger_move(css(stage), -101.0, -50.0, finger: 2)
  wait(700ms)
  expect foot(tab, "board-a").0 == 0.0
  tab.finger_move(css(stage), -114.0, -50.0, finger: 2)
  wait(700ms)
  expect foot(tab, "board-a").0.is_near(-14.0, 1.0)
}

type Touch = plank | hold_button | letter

test "a board is held just while it's clamped or has a finger on it, as fingers come and go" {
  set_time_limit(120s)
  tab = open_bench()
  var touches = Map<Int, Touch>(), is_clamped = false
  for step in 0..80 {
    finger = 1 + Random.below(3)
    if touches.swap_remove(finger) is some(touch) {
      tab.finger_up(finger: finger)
      if touch == :hold_button { is_clamped = not is_clamped }
    } else {
      touch = Touch.all[Random.below(3)]
      (x, y) = match touch {
        :plank => (70.0 * F64(finger), -50.0)
        :hold_button => (10.0 * F64(finger), -20.0)
        :letter => (-325.0 + 10.0 * F64(finger), -52.0)
      }

      tab.finger_down(css(stage), x, y, finger: finger)
      touches[finger] = touch
    }

    expect (step, is_held(tab)) == (step, is_clamped or touches.values().has(:plank))
  }
}

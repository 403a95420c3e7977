// What the mouse, or one finger, does in the picture.
import test_tabs { BrowserTab, css, wait }
import ./aiming {
  arm_3, at, beside_the_board, finger, hold_button, letter_a, mouse, number_3, number_5, plank,
  wall,
}
import ./helpers {
  FakeSpeaker, desktop, foot, is_held, lean, open_bench, phone, played, resize, tempos,
}
import ./sound/playback { Speaker }

with test_tabs, Speaker = FakeSpeaker {}

test "a tap starts one arm, and its recoil only reaches the rest once the board is let go" {
  tab = open_bench()
  tab.click("Hold board A")
  tab.click("Flick metronome 3")
  wait(2s)
  expect played().map(it => it.number) == [3, 3, 3, 3]
  expect lean(tab, 2) == 0.0 and foot(tab, "board-a") == (0.0, 0.0)
  tab.click("Let go of board A")
  wait(1s)
  expect lean(tab, 2) != 0.0 and foot(tab, "board-a").0 != 0.0
}

test "an arm that's pulled aside waits in silence, and swings when it's let go" {
  tab = open_bench()
  tab.click("Pause")
  above_pivot = arm_3.moved(down: 2.0)
  mouse.drag(tab, above_pivot, above_pivot.moved(right: 50.0))
  wait(1s)

  // The pointer is 50 across and 100 up from the pivot.
  expect lean(tab, 3).is_near(26.57, 0.7) and played().is_empty()
  mouse.lift(tab)
  wait(400ms)
  expect played().size == 1
}

test "sliding a weight down quickens it, as far as the end of its scale" {
  tab = open_bench()
  tempo = css("#metronome-3 .tempo")
  mouse.drag(tab, arm_3, arm_3.moved(down: 20.0))

  // The first four pixels are slack, and the other 16 are 24 beats.
  expect tab.texts(tempo) == ["144"]
  mouse.move(tab, arm_3.moved(right: 90.0, down: 200.0))
  expect tab.texts(tempo) == ["200"]
  mouse.move(tab, arm_3.moved(down: -80.0))
  mouse.lift(tab)
  wait(500ms)
  expect tab.texts(tempo) == ["60"] and lean(tab, 3) == 0.0
  expect tab.attribute(css("#metronome-3 .weight"), "transform") == "translate(0 -138)"
}

fn third_tempo(tab: BrowserTab) -> Int {
  tab.texts(css("#metronome-3 .tempo"))[0].to_int() else panic("not a tempo")
}

// How much of the picture one pixel of the screen is.
fn pixel_size(tab: BrowserTab) -> F64 { 122.0 / tab.bounding_box("Flick metronome 3").width }

test "a weight that's dragged a pixel at a time sets out from where it stands, and is one Undo" {
  set_time_limit(120s)
  (name, screen, pointer) = each(("rebel", phone, finger), ("crowd", desktop, mouse))
  tab = open_bench("/?experiment={name}")
  resize(tab, screen)
  (pixel, first) = (pixel_size(tab), third_tempo(tab))
  weight = at(foot(tab, "metronome-3").0, -180.0)
  pointer.rest_on(tab, weight)
  var seen: List<Int> = [first]
  for pixels in List.filled_by(16, i => F64(i + 1)) + [60.0, -30.0] {
    pointer.move(tab, weight.moved(down: -pixels * pixel))
    seen.push(third_tempo(tab))
  }

  for i in 1..=16 { expect 0 <= seen[i - 1] - seen[i] <= 4 }
  expect seen[16] < first - 20 and seen[17..] == [60, 200]
  pointer.lift(tab)
  tab.click("Undo")
  expect third_tempo(tab) == first and tab.is_disabled("Undo")
}

test "a board follows the hand that rolls it, and shakes its arms" {
  tab = open_bench()
  mouse.drag(tab, plank, plank.moved(right: 14.0))
  wait(700ms)
  expect foot(tab, "board-a").0.is_near(14.0, 1.0) and lean(tab, 1) != 0.0
  expect foot(tab, "metronome-3").0 == foot(tab, "board-a").0
  expect tab.count(css(".clamp")) == 1
  mouse.lift(tab)
  expect tab.count(css(".clamp")) == 0
}

test "a press that slides off the Hold button does nothing" {
  tab = open_bench()
  mouse.drag_and_drop(tab, hold_button, hold_button.moved(right: 200.0))
  expect tab.is_visible("Hold board A")
}

test "a metronome is carried to where the arrow points" {
  tab = open_bench()
  mouse.drag(tab, number_3, beside_the_board)
  expect foot(tab, "metronome-3").0.is_near(380.0, 1.0)
  expect tab.attribute(css(".landing"), "d")?.starts_with("M 327 0 ") == true
  mouse.lift(tab)
  expect foot(tab, "metronome-3") == (288.0, 0.0) and tab.count(css(".landing")) == 0
}

test "a board carries its riders, and goes back if the carrying is interrupted" {
  tab = open_bench()
  finger.drag(tab, letter_a, letter_a.moved(down: -30.0))
  expect foot(tab, "metronome-3").1.is_near(-94.0, 1.0)
  tab.cancel_touch()
  expect foot(tab, "metronome-3") == (0.0, -64.0)
}

test "a board that's held up by its letter passes nothing on" {
  tab = open_bench()
  mouse.drag(tab, letter_a, letter_a.moved(down: -40.0))
  tab.press_in("Flick metronome 3", "enter")
  wait(2s)
  expect lean(tab, 3) != 0.0 and lean(tab, 2) == 0.0
  mouse.lift(tab)
  wait(1s)
  expect lean(tab, 2) != 0.0
}

test "a tap on a label selects its piece, and one on the wall brings back the guide" {
  tab = open_bench()
  tab.click("Flick metronome 2")
  expect tab.is_visible("Meddle with it")
  tab.click("Metronome 4")
  expect tab.value("Weight") == "122" and tab.name_of(css(".selected")) == "Metronome 4"
  mouse.rest_on(tab, wall)
  expect tab.is_visible("Meddle with it")
}

test "a wobbly tap on a phone is still a flick" {
  tab = open_bench()
  tab.resize(390, 800)
  finger.drag_and_drop(tab, arm_3, arm_3.moved(down: 12.0))
  wait(500ms)
  expect tab.texts(css("#metronome-3 .tempo")) == ["120"] and played().size == 1
}

test "a long board is stacked on the short one that the pointer is over" {
  tab = open_bench()
  tab.click("Add a board")
  (letter, over_board_b) = (at(-470.0, -52.0), at(350.0, -120.0))
  mouse.drag_and_drop(tab, letter, over_board_b)
  expect foot(tab, "board-b") == (0.0, 0.0) and foot(tab, "board-a") == (0.0, -64.0)
}

test "a board isn't rolled when the picture is rescaled under the finger that holds it" {
  tab = open_bench()
  tab.resize(390, 800)
  finger.press(tab, plank)
  tab.press_in("Add a metronome", "enter")

  // The picture was 818 wide and is now 940, so this is within two pixels of where it went down.
  finger.move(tab, plank.moved(right: 26.0, down: -12.0))
  wait(1s)
  expect foot(tab, "board-a") == (0.0, 0.0)
}

test "a weight isn't slid when the picture is rescaled under a finger that rests on it" {
  tab = open_bench()
  tab.resize(390, 800)
  finger.press(tab, arm_3)
  tab.press_in("Add a board", "enter")

  // The picture was 818 wide and is now 1152, so this is within two pixels of where it went down.
  finger.move(tab, arm_3.moved(down: -93.0))
  expect tempos(tab) == "119 121 120 122 118"
}

test "a tap on any handle is still a tap if the picture is rescaled in the middle of it" {
  tab = open_bench()
  tab.resize(390, 800)
  (handle, aim) = each(
    ("number", number_5),
    ("letter", letter_a),
    ("arm", arm_3),
    ("Hold", hold_button.moved(right: 40.0, down: -10.0)),
  )
  finger.press(tab, aim)
  tab.press_in("Add a board", "enter")

  // It shrinks toward the middle of its bottom edge, which is at y = 34.
  scale = 1152.0 / 818.0
  finger.move(tab, at(aim.x * scale + 4.0, (aim.y - 34.0) * scale + 34.0))
  expect tab.count(css(".carried")) == 0
  finger.lift(tab)
  expect tempos(tab) == "119 121 120 122 118"
  expect tab.is_visible("Scatter") == (handle == "arm") and is_held(tab) == (handle == "Hold")
}

import test_tabs { BrowserTab, css, wait }
import ./aiming { at, beside_the_board, mouse, number_3 }
import ./helpers { FakeSpeaker, drawn_camps, foot, lean, open_bench, played, select, tempos }
import ./sound/playback { Speaker }

with test_tabs, Speaker = FakeSpeaker {}

test "a selected metronome is tuned, started and stopped, and its real tempo is reported" {
  tab = open_bench()
  select(tab, "Metronome 2")
  tab.type("Stands on", "On the table")
  tab.type("Weight", "75")
  expect tempos(tab) == "119 120 122 118 75" and tab.is_visible("It isn't ticking.")
  tab.click("Flick")
  wait(10s)
  expect tab.is_visible("It's really ticking at 75.") and lean(tab, 1) == 0.0
  tab.click("Stop")
  wait(2s)
  expect tab.is_visible("It isn't ticking.")
}

test "a stack is built, and a board isn't offered a place on its own rider" {
  tab = open_bench()
  tab.click("Add a board")
  tab.type("Stands on", "On board A")
  tab.click("Add a metronome")
  expect foot(tab, "metronome-6").1 == -128.0
  select(tab, "Board A")
  expect tab.count(css("[aria-label='Stands on'] option")) == 1
  tab.click("Hold it still")
  expect tab.is_visible("It's held, so nothing passes through it.")
  tab.click("Remove")
  expect foot(tab, "metronome-6").1 == -64.0 and foot(tab, "metronome-1").1 == 0.0
  expect tab.is_visible("Meddle with it")
}

test "there are twelve metronomes and five boards" {
  tab = open_bench()
  for _ in 0..7 { tab.click("Add a metronome") }
  for _ in 0..4 { tab.click("Add a board") }
  expect tab.is_disabled("Add a metronome") and tab.is_disabled("Add a board")
}

test "a new metronome doesn't inherit the color of the one that it replaces" {
  tab = open_bench()
  tab.click("Start them")
  wait(30s)
  select(tab, "Metronome 3")
  tab.click("Remove")
  tab.click(each("Add a metronome", "Undo"))
  expect tab.count(css("#metronome-3")) == 1 and drawn_camps(tab) == [[1, 2, 4, 5]]
}

test "Undo brings a removed metronome back ticking, though it was at rest" {
  tab = open_bench("/?table=90%20120")
  select(tab, "Metronome 2")
  for label in ["Remove", "Undo"] { tab.click(label) }
  wait(2s)
  expect played().map(it => it.number) == [2, 2, 2, 2]
}

test "a table that comes back by Undo doesn't wear the colors of the experiment that replaced it" {
  tab = open_bench("/?table=60%20130%20200")
  tab.click("Falling into step")
  wait(30s)
  expect drawn_camps(tab) == [[1, 2, 3, 4, 5]]
  tab.click("Undo")
  expect tempos(tab) == "60 130 200" and drawn_camps(tab).is_empty()
}

test "however a table is replaced, the new one has none of its ticks, and isn't in step" {
  set_time_limit(120s)
  tab = open_bench(each("/", "/?table=120%20120%20120%20120%20120", "/?experiment=rebel"))
  for label in ["3×", "Add a board", "Falling into step"] { tab.click(label) }
  wait(10s)
  expect tab.is_visible("All in step")
  tab.click(each("Undo", "Falling into step", "The tower"))
  expect tab.is_visible("All quiet") and tab.count(css(".marks")) == 0
  wait(2s)
  expect drawn_camps(tab).all(camp => camp.size < 4)
}

test "Undo of a change to the same table leaves its camp alone" {
  tab = open_bench()
  tab.click("Falling into step")
  tab.click("Add a board")
  if each(true, false) {
    for label in ["The tower", "Undo"] { tab.click(label) }
  }

  wait(30s)
  tab.click("Undo")
  expect tab.count(css("#board-b")) == 0 and drawn_camps(tab) == [[1, 2, 3, 4, 5]]
}

test "Undo takes back each change to the table, and a flick isn't one" {
  tab = open_bench()
  select(tab, "Metronome 1")
  tab.click("Flick")
  expect tab.is_disabled("Undo")
  tab.type("Weight", "90")
  tab.click("Remove")
  tab.click("The rebel")
  for expected in ["121 120 122 118", "90 121 120 122 118", "119 121 120 122 118"] {
    tab.click("Undo")
    expect tempos(tab) == expected
  }

  expect tab.is_disabled("Undo") and tab.attribute("Falling into step", "aria-pressed") == "true"
}

test "Undo takes back a swap of two metronomes that are set alike" {
  tab = open_bench("/?table=120%20120")
  (number_1, past_the_other) = (at(-61.0, -20.0), at(150.0, -20.0))
  mouse.drag_and_drop(tab, number_1, past_the_other)
  expect foot(tab, "metronome-1").0 == 61.0
  tab.press("ctrl+z")
  expect foot(tab, "metronome-1").0 == -61.0
}

// Where each piece of a table of look-alikes stands.
fn feet(tab: BrowserTab) -> List<(F64, F64)> {
  ["metronome-1", "metronome-2", "metronome-3", "board-a", "board-b"].map(id => foot(tab, id))
}

test "Undo retraces random moves one at a time, even among look-alikes" {
  set_time_limit(120s)
  tab = open_bench("/?table=120%20120%20120[][]")
  var seen: List<List<(F64, F64)>> = [feet(tab)]
  for _ in 0..20 {
    piece = Random.below(5)
    (x, y) = feet(tab)[piece]
    label = at(if piece < 3 { x } else { x - 125.0 }, y - 20.0)
    mouse.drag_and_drop(tab, label, at(F64(Random.below(1000) - 500), -F64(20 + Random.below(40))))
    if seen.last() != feet(tab) { seen.push(feet(tab)) }
  }

  expect seen.size > 10
  for earlier in reverse seen {
    expect feet(tab) == earlier
    tab.press("ctrl+z")
  }
}

test "changing the experiment in the middle of a drag ends the drag" {
  tab = open_bench()
  mouse.drag(tab, number_3, beside_the_board)
  tab.press_in("The rebel", "enter")
  expect tab.count(css(".landing")) == 0
  mouse.lift(tab)
  expect tempos(tab) == "120 121 168 119 120"
}

test "Undo and Remove each end a drag" {
  tab = open_bench()
  tab.press_in("Hold board A", "enter")
  mouse.drag(tab, number_3, beside_the_board)
  select(tab, "Metronome 1")
  expect tab.count(css(".landing")) == 1
  tab.press(each("ctrl+z", "delete"))
  expect tab.count(css(".landing")) == 0 and foot(tab, "metronome-3").1 == -64.0
}

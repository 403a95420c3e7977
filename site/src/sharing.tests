import test_tabs { BrowserTab, becomes_true, css, wait }
import ./aiming { arm_3, beside_the_board, finger, hold_button, letter_a, number_3, plank }
import ./helpers {
  FakeSpeaker, caption, drawn_camps, edit_at_random, foot, open_bench, own_table, played, select,
  table_in_address, tempos,
}
import ./sound/playback { Speaker }

with test_tabs, Speaker = FakeSpeaker {}

test "a table comes back after a reload, and from a copied link" {
  tab = open_bench()
  tab.click("The tower")
  tab.press_in("Hold board B", "enter")
  select(tab, "Metronome 1")
  tab.type("Weight", "77")
  if each(true, false) {
    wait(1s)
    tab.reload()
  } else {
    tab.click("Copy a link")
    link = tab.copied() else panic("nothing was copied")
    tab.visit("/?{link.cut('?').1 else ""}")
  }

  expect tempos(tab) == "77 119 121 122 121 119" and tab.is_visible("Let go of board B")
  expect tab.attribute("The tower", "aria-pressed") == "true" and tab.is_visible("Start them")
}

test "a broken link says so, and opens a fresh table" {
  tab = open_bench("/?experiment=what&table=%5B120%20999")
  expect tab.is_visible("That link's table couldn't be read, so here is a fresh one.")
  expect tempos(tab) == "119 121 120 122 118"
}

test "a bare table says what to do, and can be built on" {
  tab = open_bench("/?table=")
  tab.click("Start them")
  wait(1s)
  expect tab.is_visible("No metronomes")
  expect tab.is_visible("Add a metronome, and its ticks will show here.")
  tab.click("Add a metronome")
  expect tempos(tab) == "120"
}

test "a reload keeps a run of edits, which add no step for Back" {
  tab = open_bench("/?table=60")
  tab.visit("/")
  for _ in 0..5 {
    tab.click("Add a metronome")
    wait(300ms)
  }

  (longer, least) = each((0ms, 9), (300ms, 10))
  wait(longer)
  tab.reload()
  expect least <= tab.count(css("#stage .tempo")) <= 10
  tab.back()
  expect tempos(tab) == "60"
}

test "the address is never more than half a second behind, however edits are spaced" {
  set_time_limit(120s)
  tab = open_bench("/?table=[60]")
  select(tab, "Metronome 1")
  longest_gap = each(1, 4, 12)

  // The table as it stood every 50 ms.
  var tables: List<Text> = ["[60]"], tempo = 60, is_clamped = false
  for _ in 0..30 {
    if Random.below(3) == 0 {
      tab.press_in(if is_clamped { "Let go of board A" } else { "Hold board A" }, "enter")
      is_clamped = not is_clamped
    } else {
      tempo += 1
      tab.type("Weight", "{tempo}")
    }

    for _ in 0..=Random.below(longest_gap) {
      tables.push("[{if is_clamped { "!" } else { "" }}{tempo}]")
      wait(50ms)
      expect tables[max(tables.size - 10, 0)..].any(it => table_in_address(tab) == it)
    }
  }
}

test "a key that repeats changes the address often enough, but doesn't flood the browser" {
  set_time_limit(120s)
  tab = open_bench("/?table=60")
  select(tab, "Metronome 1")
  tab.focus("Weight")
  tab.key_down("right")
  var addresses = Set<Text>()
  for _ in 0..100 {
    wait(30ms)
    tab.key_repeat("right")
    addresses.add(tab.address())
  }

  // Safari allows ten changes in these three seconds.
  expect 6 <= addresses.size <= 10
  wait(500ms)
  expect table_in_address(tab) == "161"
}

test "Back returns a table after an experiment and a reload, and Forward goes the other way" {
  tab = open_bench("/?table=[!90%2091]%20[150%20151]")
  tab.click("Two camps")
  wait(1s)
  tab.reload()
  tab.back()
  expect tempos(tab) == "90 91 150 151" and caption(tab) == [own_table]
  expect tab.is_visible("Let go of board A") and tab.is_visible("Hold board B")
  heard = played().size
  tab.forward()
  wait(3s)
  expect tempos(tab) == "108 161 108 160 108 159" and caption(tab)[0] == "Two camps"
  expect played().size == heard
}

test "Back returns the very latest change, however often the experiment was chosen" {
  tab = open_bench()
  select(tab, "Metronome 3")
  tab.type("Weight", "90")
  for _ in 0..3 { tab.click("Two camps") }
  expect becomes_true(50s, () => tab.count(css(".in-camp")) > 0)
  tab.back()
  expect tempos(tab) == "119 121 90 122 118"
  expect drawn_camps(tab).is_empty() and tab.is_disabled("Undo")
  heard = played().size
  wait(5s)
  expect played().size == heard
}

test "a change just before Back isn't written over the table that Back returns" {
  tab = open_bench()
  tab.click("The rebel")
  for _ in 0..each(1, 2) { tab.click("Add a metronome") }
  tab.back()
  wait(2s)
  expect tempos(tab) == "119 121 120 122 118"
  tab.reload()
  expect tempos(tab) == "119 121 120 122 118"
}

test "Forward returns a change that was made just before Back" {
  tab = open_bench()
  for label in ["The rebel", "Add a metronome"] { tab.click(label) }
  tab.back()
  tab.forward()
  expect tempos(tab) == "120 121 168 119 120 120"
}

test "choosing the experiment that a table already matches lights it, and adds no step" {
  tab = open_bench("/?table=60")
  experiment = Experiment.all[each(0..Experiment.all.size)]
  tab.visit("/?table={experiment.arrangement}")
  tab.click(experiment.title)
  tab.reload()
  expect caption(tab) == [experiment.title, experiment.hint()]
  tab.back()
  expect tempos(tab) == "60"
}

// Each piece's tempo or clamp, and how high it stands. That fixes the table, whatever its names.
fn drawn_table(tab: BrowserTab) -> (List<Text>, List<F64>) {
  ids = tab.texts(css("#stage :is(.serial, .letter)")).map(name => if name.to_int() is none {
    "board-{name.lower_ascii()}"
  } else {
    "metronome-{name}"
  })

  (tab.texts(css("#stage :is(.tempo, .hold)")), ids.map(id => foot(tab, id).1))
}

test "the browser's history has just the tables that experiments replaced, as they were left" {
  set_time_limit(180s)
  tab = open_bench(
    each("/?table=", "/?experiment=tower&table=[60%20[!70%20[80%2090]]]%20100%20110")
  )
  var entries = List.filled(1, (drawn_table(tab), caption(tab))), at = 0
  for _ in 0..50 {
    match Random.below(8) {
      0..=2 => edit_at_random(tab)
      3 | 4 => {
        title = Experiment.all[Random.below(Experiment.all.size)].title
        for _ in 0..=Random.below(2) { tab.press_in(title, "enter") }
        if drawn_table(tab) != entries[at].0 {
          at += 1
          entries.truncate(at)
          entries.push((drawn_table(tab), caption(tab)))
        }
      }
      move => {
        wait(500ms)
        if move == 5 and at > 0 {
          tab.back()
          at -= 1
        } else if move == 6 and at + 1 < entries.size {
          tab.forward()
          at += 1
        } else {
          tab.reload()
        }

        expect (drawn_table(tab), caption(tab)) == entries[at]
      }
    }

    entries[at] = (drawn_table(tab), caption(tab))
  }

  expect at > 2
  for entry in reverse entries[..at] {
    tab.back()
    expect (drawn_table(tab), caption(tab)) == entry
  }
}

test "a table reached by Back or Forward is at rest, even if it's just like the one that was left" {
  set_time_limit(120s)
  tab = open_bench()
  for label in ["3×", "Mute", "The rebel", "Undo"] { tab.click(label) }
  tab.type("Voice", "Bells")
  wait(500ms)
  is_forward = each(false, true)
  if is_forward { tab.back() }
  for label in ["Add a board", "Remove"] { tab.click(label) }
  tab.press("s")
  select(tab, "Metronome 1")
  expect becomes_true(20s, () => tab.is_visible("All in step"))
  tab.click("Pause")
  if is_forward { tab.forward() } else { tab.back() }
  expect drawn_camps(tab).is_empty() and tab.count(css(".marks")) == 0
  expect tab.is_visible("Meddle with it") and tab.is_disabled("Undo")
  expect ["3×", "Mute"].all(it => tab.attribute(it, "aria-pressed") == "true")
  expect tab.value("Voice") == "bells" and tab.attribute("Pause", "aria-pressed") == "false"
  heard = played().size
  wait(2s)
  expect played().size == heard and tab.is_visible("All quiet")
}

test "Back ends each kind of drag, and the finger has no hold on the table that it brings" {
  set_time_limit(120s)
  tab = open_bench()
  tab.click("The rebel")
  (from, to) = each(
    (plank, plank.moved(right: 14.0)),
    (arm_3, arm_3.moved(right: 50.0)),
    (arm_3, arm_3.moved(down: 30.0)),
    (number_3, beside_the_board.moved(right: -20.0)),
    (letter_a, letter_a.moved(down: -40.0)),
    (hold_button, hold_button),
  )
  finger.drag(tab, from, to)
  tab.back()
  finger.move(tab, to.moved(right: 2.0))
  expect tab.count(css(".clamp, .carried, .landing")) == 0
  finger.lift(tab)
  heard = played().size
  wait(1s)
  expect played().size == heard and foot(tab, "board-a") == (0.0, 0.0)
  expect tempos(tab) == "119 121 120 122 118" and tab.is_disabled("Undo")
}

import test_tabs { BrowserTab, becomes_true, css, wait }
import web
import ./helpers { FakeSpeaker, caption, drawn_camps, open_bench, own_table, select, tempos }
import ./sound/playback { Speaker }

with test_tabs, Speaker = FakeSpeaker {}

test "a table comes back after a reload, and from a copied link" {
  tab = open_bench()
  tab.click("The tower")
  tab.press_in("Hold board B", "enter")
  select(tab, "Metronome 1")
  tab.type("Weight", "77")
  if each(true, false) {
    wait(1s)
    tab.reload()
  } else {
    tab.click("Copy a link")
    link = tab.copied() else panic("nothing was copied")
    tab.visit("/?{link.cut('?').1 else ""}")
  }

  expect tempos(tab) == "77 119 121 122 121 119" and tab.is_visible("Let go of board B")
  expect tab.attribute("The tower", "aria-pressed") == "true" and tab.is_visible("Start them")
}

test "a broken link says so, and opens a fresh table" {
  tab = open_bench("/?experiment=what&table=%5B120%20999")
  expect tab.is_visible("That link's table couldn't be read, so here is a fresh one.")
  expect tempos(tab) == "119 121 120 122 118"
}

test "a bare table says what to do, and can be built on" {
  tab = open_bench("/?table=")
  tab.click("Start them")
  wait(1s)
  expect tab.is_visible("No metronomes")
  expect tab.is_visible("Add a metronome, and its ticks will show here.")
  tab.click("Add a metronome")
  expect tempos(tab) == "120"
}

test "a reload keeps a run of edits" {
  tab = open_bench()
  for _ in 0..5 {
    tab.click("Add a metronome")
    wait(300ms)
  }

  (longer, least) = each((0ms, 9), (300ms, 10))
  wait(longer)
  tab.reload()
  expect least <= tab.count(css("#stage .tempo")) <= 10
}

fn table_in_address(tab: BrowserTab) -> Text? {
  web.query_pairs(tab.address()).first_where(it => it.0 == "table").map(it => it.1)
}

test "the address is never more than half a second behind, however edits are spaced" {
  set_time_limit(120s)
  tab = open_bench("/?table=[60]")
  select(tab, "Metronome 1")
  longest_gap = each(1, 4, 12)

  // The table as it stood every 50 ms.
  var tables: List<Text> = ["[60]"], tempo = 60, is_clamped = false
  for _ in 0..30 {
    if Random.below(3) == 0 {
      tab.press_in(if is_clamped { "Let go of board A" } else { "Hold board A" }, "enter")
      is_clamped = not is_clamped
    } else {
      tempo += 1
      tab.type("Weight", "{tempo}")
    }

    for _ in 0..=Random.below(longest_gap) {
      tables.push("[{if is_clamped { "!" } else { "" }}{tempo}]")
      wait(50ms)
      expect tables[max(tables.size - 10, 0)..].any(it => table_in_address(tab) == it)
    }
  }
}

test "a key that repeats changes the address often enough, but doesn't flood the browser" {
  set_time_limit(120s)
  tab = open_bench("/?table=60")
  select(tab, "Metronome 1")
  tab.focus("Weight")
  tab.key_down("right")
  var addresses = Set<Text>()
  for _ in 0..100 {
    wait(30ms)
    tab.key_repeat("right")
    addresses.add(tab.address())
  }

  // Safari allows ten changes in these three seconds.
  expect 6 <= addresses.size <= 10
  wait(500ms)
  expect table_in_address(tab) == "161"
}

test "Back returns a table after an experiment and a reload, and Forward goes the other way" {
  tab = open_bench("/?table=[!90%2091]%20[150%20151]")
  tab.click("Two camps")
  wait(1s)
  tab.reload()
  tab.back()
  expect tempos(tab) == "90 91 150 151" and caption(tab) == [own_table]
  expect tab.is_visible("Let go of board A") and tab.is_visible("Hold board B")
  heard = Speaker.play.calls.size
  tab.forward()
  wait(3s)
  expect tempos(tab) == "108 161 108 160 108 159" and caption(tab)[0] == "Two camps"
  expect Speaker.play.calls.size == heard
}

test "Back returns the very latest change, however often the experiment was chosen" {
  tab = open_bench()
  select(tab, "Metronome 3")
  tab.type("Weight", "90")
  for _ in 0..3 { tab.click("Two camps") }
  expect becomes_true(50s, () => tab.count(css(".in-camp")) > 0)
  tab.back()
  expect tempos(tab) == "119 121 90 122 118"
  expect drawn_camps(tab).is_empty() and tab.is_disabled("Undo")
  heard = Speaker.play.calls.size
  wait(5s)
  expect Speaker.play.calls.size == heard
}

test "a change just before Back isn't written over the table that Back returns" {
  tab = open_bench()
  tab.click("The rebel")
  for _ in 0..each(1, 2) { tab.click("Add a metronome") }
  tab.back()
  wait(2s)
  expect tempos(tab) == "119 121 120 122 118"
  tab.reload()
  expect tempos(tab) == "119 121 120 122 118"
}

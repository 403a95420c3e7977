import test_tabs { css, wait }
import ./helpers { FakeSpeaker, open_bench, select, tempos }
import ./sound/playback { Speaker }

with test_tabs, Speaker = FakeSpeaker {}

test "a table comes back after a reload, and from a copied link" {
  tab = open_bench()
  tab.click("The tower")
  tab.press_in("Hold board B", "enter")
  select(tab, "Metronome 1")
  tab.type("Weight", "77")
  if each(true, false) {
    wait(1s)
    tab.reload()
  } else {
    tab.click("Copy a link")
    link = tab.copied() else panic("nothing was copied")
    tab.visit("/?{link.cut('?').1 else ""}")
  }

  expect tempos(tab) == "77 119 121 122 121 119" and tab.is_visible("Let go of board B")
  expect tab.attribute("The tower", "aria-pressed") == "true" and tab.is_visible("Start them")
}

test "a broken link says so, and opens a fresh table" {
  tab = open_bench("/?experiment=what&table=%5B120%20999")
  expect tab.is_visible("That link's table couldn't be read, so here is a fresh one.")
  expect tempos(tab) == "119 121 120 122 118"
}

test "a bare table says what to do, and can be built on" {
  tab = open_bench("/?table=")
  tab.click("Start them")
  wait(1s)
  expect tab.is_visible("No metronomes")
  expect tab.is_visible("Add a metronome, and its ticks will show here.")
  tab.click("Add a metronome")
  expect tempos(tab) == "120"
}

test "a reload keeps a run of edits" {
  tab = open_bench()
  for _ in 0..5 {
    tab.click("Add a metronome")
    wait(300ms)
  }

  (longer, least) = each((0ms, 9), (300ms, 10))
  wait(longer)
  tab.reload()
  expect least <= tab.count(css("#stage .tempo")) <= 10
}

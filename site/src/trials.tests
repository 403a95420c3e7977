import test_tabs { BrowserTab, wait }
import ./helpers { FakeSpeaker, type_start, open_bench, tempos }
import ./sound/playback { Speaker }

with test_tabs, Speaker = FakeSpeaker {}

const bad_link = "That link's start isn't a whole number from 1 to 9999, so it's 1."

test "a link opens at rest with its start, or else with 1, and says so if its own was bad" {
  (query, shown, is_bad) = each(
    ("", "1", false),
    ("start=42", "42", false),
    ("start=9999", "9999", false),
    ("start=0", "1", true),
    ("start=10000", "1", true),
    ("start=x", "1", true),
    ("start=", "1", true),
  )
  tab = open_bench("/?table=90%20150&{query}")
  wait(1s)
  expect tab.value("Start") == shown and tab.is_visible(bad_link) == is_bad
  expect tempos(tab) == "90 150" and Speaker.play.calls.is_empty()
}

test "a bad entry leaves the start as it was" {
  tab = open_bench("/?start=7")
  type_start(tab, each("0", "2.5", "10000", "-3", "x", ""))
  wait(1s)
  expect tab.value("Start") == "7" and tab.address() == "/?experiment=gather&start=7"
  expect tab.is_visible("The start has to be a whole number from 1 to 9999.")
}

test "the address and a copied link carry the start, unless it's 1" {
  query = each("experiment=rebel", "experiment=gather&table=90")
  tab = open_bench("/?{query}")
  type_start(tab, "7")
  tab.click("Copy a link")
  expect tab.copied()?.ends_with("/?{query}&start=7") == true
  type_start(tab, "1")
  wait(500ms)
  expect tab.address() == "/?{query}"
}

test "the dice draw a different start, which is no step for Undo or Back" {
  tab = open_bench("/?table=60")
  tab.visit("/")
  for _ in 0..5 {
    before = tab.value("Start")
    tab.click("Draw a different start")
    wait(500ms)
    expect tab.value("Start") != before and tab.address().ends_with("start={tab.value("Start")}")
  }

  expect tab.is_disabled("Undo")
  tab.back()
  expect tempos(tab) == "60"
}

fn table_and_start(tab: BrowserTab) -> (Text, Text) { (tempos(tab), tab.value("Start")) }

test "an experiment and Undo keep the start, and Back and Forward return it with their table" {
  tab = open_bench("/?table=60")
  for text in ["6", "7"] { type_start(tab, text) }
  tab.click("The rebel")
  expect table_and_start(tab) == ("120 121 168 119 120", "7")
  tab.click("Add a metronome")
  type_start(tab, "8")
  tab.click("Undo")
  wait(500ms)
  tab.back()
  expect table_and_start(tab) == ("60", "7")
  tab.forward()
  expect table_and_start(tab) == ("120 121 168 119 120", "8")
}

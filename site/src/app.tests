import test_tabs { css, wait }
import ./helpers { FakeSpeaker, drawn_camps, lean, open_bench }

with test_tabs, Speaker = FakeSpeaker {}

test "the metronomes wait to be started, gather into one color, and scatter" {
  tab = open_bench()
  wait(2s)
  expect tab.texts(css("#stage .tempo")) == ["119", "121", "120", "122", "118"]
  expect lean(tab, 1) == 0.0
  tab.click("Start them")
  wait(3s)
  expect lean(tab, 1) != 0.0 and drawn_camps(tab).is_empty()
  wait(27s)
  expect drawn_camps(tab) == [[1, 2, 3, 4, 5]]
  tab.click("Scatter")
  wait(2s)
  expect drawn_camps(tab).is_empty()
}

test "two camps get two colors, which go when the arms are stopped" {
  tab = open_bench()
  tab.click("Two camps")
  wait(50s)
  expect drawn_camps(tab) == [[1, 3, 5], [2, 4, 6]]
  tab.click("Stop all")
  wait(10s)
  expect drawn_camps(tab).is_empty() and lean(tab, 2).abs() < 1.0
  expect tab.is_visible("Start them")
}

test "the page fits a phone and a tablet" {
  tab = open_bench("/?experiment=crowd")
  for width in [340, 390, 800] {
    tab.resize(width, 800)
    expect not tab.overflows_horizontally(css("html"))
  }
}

test "random use doesn't break the page" {
  set_time_limit(180s)
  open_bench().run_random_steps(60)
}

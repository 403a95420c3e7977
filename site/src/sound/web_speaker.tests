import test_tabs { wait }
import ../helpers { lean, open_bench }

// A test can't hear the page, but it fails if the browser refuses any of the calls.
test "a real browser takes every voice, muted or not" with test_tabs {
  set_time_limit(120s)
  tab = open_bench()
  tab.click("Start them")
  for voice in Voice.all {
    tab.type("Voice", voice.title)
    wait(1s)
    tab.click("Mute")
  }

  expect tab.attribute("Mute", "aria-pressed") == "true" and lean(tab, 1) != 0.0
}

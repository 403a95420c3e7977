import test_tabs { wait }
import ../helpers { lean, open_bench }

// This fails if a live AudioContext refuses any of the calls. test/listen.mjs hears what they make.
test "a real browser takes every voice, muted or not" with test_tabs {
  set_time_limit(120s)
  tab = open_bench()
  tab.click("Start them")
  for voice in Voice.all {
    tab.type("Voice", voice.title)
    wait(1s)
    tab.click("Mute")
  }

  expect tab.attribute("Mute", "aria-pressed") == "true" and lean(tab, 1) != 0.0
}

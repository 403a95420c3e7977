import test_tabs { css, wait }
import ./aiming { beside_the_board, mouse, number_3 }
import ./helpers { FakeSpeaker, foot, lean, open_bench, select, tempos }
import ./sound/playback { Speaker }

with test_tabs, Speaker = FakeSpeaker {}

test "keys start, pause, stop and mute" {
  tab = open_bench()
  tab.press("s")
  wait(2s)
  tab.press("p")
  paused_at = lean(tab, 1)
  wait(300ms)
  expect paused_at != 0.0 and lean(tab, 1) == paused_at
  tab.press("x")
  wait(2s)
  expect tab.is_visible("Start them")
  tab.press("m")
  expect tab.attribute("Mute", "aria-pressed") == "true"
}

test "keys remove the selected piece once, and bring it back" {
  tab = open_bench()
  select(tab, "Metronome 2")
  tab.press("delete")
  tab.press("delete")
  expect tempos(tab) == "119 120 122 118"
  tab.press("ctrl+z")
  tab.press("ctrl+z")
  expect tempos(tab) == "119 121 120 122 118"
}

test "Escape puts back what's being carried" {
  tab = open_bench()
  mouse.drag(tab, number_3, beside_the_board)
  tab.press("escape")
  mouse.lift(tab)
  expect foot(tab, "metronome-3") == (0.0, -64.0) and tab.is_disabled("Undo")
}

test "the explanation opens and closes" {
  tab = open_bench()
  if each(true, false) { tab.press("?") } else { tab.click("How it works") }
  expect tab.is_visible("Why do they fall into step?")
  expect tab.is_visible("Timing a trial") and tab.is_visible("Run a trial")
  expect tab.is_visible("Knock on the table") and tab.is_visible("In step by luck")
  tab.click("Back to the table")
  expect not tab.is_visible("Why do they fall into step?")
}

test "a board stays clamped while the key that clamped it is kept down" {
  tab = open_bench()
  tab.focus("Hold board A")
  tab.key_down("space")
  tab.key_repeat("space")
  expect tab.is_visible("Let go of board A")
}

test "a key that's kept down throws any switch just once" {
  tab = open_bench()
  select(tab, "Board A")
  (target, key) = if each(true, false) {
    (each("Hold board A", "Hold it still", "Pause", "Mute"), each("enter", "space"))
  } else {
    ("Stop all", each("p", "m"))
  }

  tab.focus(target)
  tab.key_down(key)
  for _ in 0..3 { tab.key_repeat(key) }
  tab.key_up(key)
  expect tab.count(css(".clamp, .icon[aria-pressed=true]")) == 1
}

test "the explanation opens at its beginning, though it's too long for the screen" {
  tab = open_bench()
  tab.resize(each(390, 1280), 640)
  tab.press("?")
  expect tab.bounding_box(css("h2", text: "Why do they fall into step?")).y > 0.0
}

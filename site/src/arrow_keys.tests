// An arrow key that's kept down holds a board or an arm, whatever else is going on.
import test_tabs { BrowserTab, css, wait }
import ./aiming { Aim, finger, mouse, plank }
import ./helpers {
  FakeSpeaker, foot, is_held, is_running, lean, open_bench, played, select, tempos,
}
import ./sound/playback { Speaker }

with test_tabs, Speaker = FakeSpeaker {}

test "an arrow key rolls a board, and holds it there until the key is let go" {
  tab = open_bench()
  tab.focus("Hold board A")
  tab.key_down("right")
  wait(700ms)
  expect foot(tab, "board-a").0 == 21.0 and lean(tab, 1) != 0.0

  // Someone who rocks it presses the next key before letting go of the last.
  tab.key_down("left")
  tab.key_up("right")
  wait(700ms)
  expect foot(tab, "board-a").0 == -21.0 and tab.count(css(".clamp")) == 1
  tab.key_up("left")
  expect tab.count(css(".clamp")) == 0
}

test "an arrow key holds an arm aside, until the key is let go, or Tab, Escape or ? is pressed" {
  tab = open_bench("/?table=120")
  tab.focus("Flick metronome 1")
  tab.key_down("left")
  wait(2s)
  expect lean(tab, 1) < -20.0 and played().is_empty()
  match each("left", "tab", "escape", "?") {
    "left" => tab.key_up("left")
    key => tab.press(key)
  }

  wait(400ms)
  expect played().size == 1
}

test "an arrow key keeps its board while the mouse flicks an arm, selects it and knocks" {
  tab = open_bench("/?table=[120%20130]")
  tab.focus("Hold board A")
  tab.key_down("right")
  wait(2s)
  for label in ["Flick metronome 1", "Metronome 1", "Knock"] {
    tab.click(label)
    tab.key_repeat("right")
    wait(500ms)
    expect (label, foot(tab, "board-a").0) == (label, 21.0)
  }

  expect played().count(it => it.number == 1) >= 3
  tab.key_up("right")
  wait(500ms)
  expect foot(tab, "board-a").0 < 15.0 and tempos(tab) == "120 130"
}

table Held | button: Str         | piece: Str {
  board    | "Hold board A"      | "Board A"
  arm      | "Flick metronome 2" | "Metronome 2"
}

fn hold(held: Held) -> BrowserTab {
  tab = open_bench("/?table=[120%20130]")
  tab.focus(held.button)
  tab.key_down("right")
  wait(1s)
  tab
}

// Lets the key repeat and a little time pass, and says whether the piece is still aside.
fn is_kept(tab: BrowserTab, held: Held) -> Bool {
  for _ in 0..3 {
    tab.key_repeat("right")
    wait(200ms)
    is_aside = match held {
      :board => is_held(tab)
      :arm => lean(tab, 2) > 20.0
    }

    if not is_aside { return false }
  }

  true
}

// What a stray arrow key could change.
fn settings(tab: BrowserTab) -> (Text, Text, F64) {
  (tempos(tab), tab.value("Voice"), foot(tab, "metronome-1").1)
}

const presses: List<Text> = [
  "Flick metronome 1", "Flick metronome 2", "Board A", "Metronome 1", "Flick", "Stop", "Weight",
  "Scatter", "Stop all", "Knock", "Run trial", "Start", "Draw a different start", "Mute", "3×",
  "Copy a link", "Add a metronome", "Remove", "Add a board", "Undo", "How it works",
  "Back to the table",
]

test "a key keeps its piece whatever the mouse or a finger presses, and moves nothing else" {
  set_time_limit(180s)
  (held, is_touch) = (Held.all[each(0, 1)], each(false, true))
  tab = hold(held)
  for label in presses {
    target = if label == "Scatter" { css(".start") } else { label }
    if is_touch { tab.tap(target) } else { tab.click(target) }
    before = settings(tab)
    expect (label, is_kept(tab, held), settings(tab)) == (label, true, before)
  }

  for menu in ["Voice", "Stands on"] {
    tab.click("Metronome 1")
    tab.focus(menu)
    before = settings(tab)
    expect (menu, is_kept(tab, held), settings(tab)) == (menu, true, before)
  }

  tab.key_up("right")
  expect is_let_go(tab)
}

// Nothing is held or pulled if a trial can begin.
fn is_let_go(tab: BrowserTab) -> Bool {
  if tab.is_visible("Back to the table") { tab.press_in("Back to the table", "enter") }
  is_board_free = tab.count(css(".clamp")) == 0
  tab.press_in("Run trial", "enter")
  is_board_free and is_running(tab)
}

test "a key's hold ends when it comes up, at Tab, Escape or ?, or on leaving, wherever the focus is" {
  set_time_limit(180s)
  held = Held.all[each(0, 1)]
  ending = each("up", "tab", "escape", "?", "leave")
  for place in [held.button, "Start", "How it works"] {
    tab = hold(held)
    tab.press_in(place, if place == "How it works" { "enter" } else { "shift" })
    expect (place, is_kept(tab, held)) == (place, true)
    match ending {
      "up" => tab.key_up("right")
      "leave" => {
        tab.hide()
        tab.show()
      }
      key => tab.press(key)
    }

    expect (place, is_let_go(tab)) == (place, true)
    tab.close()
  }
}

test "a key is heard coming up while a menu is open" {
  tab = hold(:board)
  tab.click("Metronome 1")
  mouse.tap(tab, Aim { x: 20.0, y: 10.0, control: each("Voice", "Stands on") })
  expect is_kept(tab, :board) and tab.count(css("select:open")) == 1
  tab.key_up("right")
  expect tab.count(css(".clamp")) == 0
}

test "a key's hold goes with its piece, and its repeats still move nothing else" {
  held = Held.all[each(0, 1)]
  tab = open_bench("/?table=[120%20130%20140]")
  select(tab, held.piece)
  tab.focus(held.button)
  tab.key_down("right")
  for label in each(["Remove", "Undo"], ["The rebel", "Undo"]) { tab.press_in(label, "enter") }

  // A table that comes back is scattered, which draws its arms aside for a moment.
  wait(2s)
  select(tab, "Metronome 1")
  tab.focus("Weight")
  expect not is_kept(tab, held) and tempos(tab) == "120 130 140" and is_let_go(tab)

  // Once it has come up, it's an ordinary key again.
  tab.key_up("right")
  tab.focus("Weight")
  tab.key_down("right")
  tab.key_repeat("right")
  expect tempos(tab) == "122 130 140"
}

test "the other arrow key doesn't end a hold, on the same piece or on another" {
  held = Held.all[each(0, 1)]
  tab = hold(held)
  tab.focus(each(held.button, "Flick metronome 1"))
  tab.key_down("left")
  tab.key_up("left")
  expect is_kept(tab, held)
  tab.key_up("right")
  expect is_let_go(tab)
}

// test/right_click.mjs sees that it opens no menu.
test "a right click on an arm doesn't end a key's hold" {
  tab = hold(:board)
  tab.right_click("Flick metronome 1")
  expect is_kept(tab, :board)
}

test "an arrow key holds nothing with Ctrl, Alt or Meta down, but does with Shift" {
  tab = open_bench("/?table=[120%20130]")
  tab.focus("Hold board A")
  modifier = each("ctrl", "alt", "meta", "shift")
  tab.key_down(modifier)
  tab.key_down("right")
  expect is_held(tab) == (modifier == "shift")
}

test "of a key and a finger on one board, the first rolls it, and a later key holds nothing" {
  tab = open_bench()
  tab.focus("Hold board A")
  tab.key_down("right")
  wait(700ms)
  finger.drag(tab, plank, plank.moved(right: -40.0))
  wait(700ms)
  expect foot(tab, "board-a").0 == 21.0

  // The finger is first now.
  tab.key_up("right")
  tab.focus("Hold board A")
  tab.key_down("left")
  wait(700ms)
  expect foot(tab, "board-a").0 == 21.0
  finger.lift(tab)
  expect not is_held(tab)

  // Even so, the key went down on a piece, so its repeats move nothing else.
  select(tab, "Metronome 1")
  tab.focus("Weight")
  tab.key_repeat("left")
  expect tab.value("Weight") == "119"
}

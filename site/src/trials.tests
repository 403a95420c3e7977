import test_tabs { BrowserTab, css, wait }
import ./aiming {
  arm_3, at, beside_the_board, finger, mouse, number_3, on_button, on_slider, plank, second_finger,
}
import ./helpers {
  FakeSpeaker, caption, clock, drawn_camps, ending, foot, is_held, is_running, lean, marks,
  no_trial, open_bench, own_table, played, rows, run_trial, select, store_rows, tempos, type_start,
}
import ./rules/experiments { Experiment }
import ./rules/fixtures { Heard, heard_by_place }
import ./rules/rig { Tick }
import ./sound/playback { Speaker }

with test_tabs, Speaker = FakeSpeaker {}

const bad_link = "That link's start isn't a whole number from 1 to 9999, so it's 1."

test "a link opens at rest with its start, or else with 1, and says so if its own was bad" {
  (query, shown, is_bad) = each(
    ("", "1", false),
    ("start=42", "42", false),
    ("start=9999", "9999", false),
    ("start=0", "1", true),
    ("start=10000", "1", true),
    ("start=x", "1", true),
    ("start=", "1", true),
  )
  tab = open_bench("/?table=90%20150&{query}")
  wait(1s)
  expect tab.value("Start") == shown and tab.is_visible(bad_link) == is_bad
  expect tempos(tab) == "90 150" and played().is_empty() and clock(tab) == no_trial
}

test "a bad entry leaves the start as it was" {
  tab = open_bench("/?start=7")
  type_start(tab, each("0", "2.5", "10000", "-3", "x", ""))
  wait(1s)
  expect tab.value("Start") == "7" and tab.address() == "/?experiment=gather&start=7"
  expect tab.is_visible("The start has to be a whole number from 1 to 9999.")
}

test "the address and a copied link carry the start, unless it's 1" {
  query = each("experiment=rebel", "experiment=gather&table=90")
  tab = open_bench("/?{query}")
  type_start(tab, "7")
  tab.click("Copy a link")
  expect tab.copied()?.ends_with("/?{query}&start=7") == true
  type_start(tab, "1")
  wait(500ms)
  expect tab.address() == "/?{query}"
}

test "the dice draw a different start, which is no step for Undo or Back" {
  tab = open_bench("/?table=60")
  tab.visit("/")
  for _ in 0..5 {
    before = tab.value("Start")
    tab.click("Draw a different start")
    wait(500ms)
    expect tab.value("Start") != before and tab.address().ends_with("start={tab.value("Start")}")
  }

  expect tab.is_disabled("Undo")
  tab.back()
  expect tempos(tab) == "60"
}

fn table_and_start(tab: BrowserTab) -> (Text, Text) { (tempos(tab), tab.value("Start")) }

test "an experiment and Undo keep the start, and Back and Forward return it with their table" {
  tab = open_bench("/?table=60")
  for text in ["6", "7"] { type_start(tab, text) }
  tab.click("The rebel")
  expect table_and_start(tab) == ("120 121 168 119 120", "7")
  tab.click("Add a metronome")
  type_start(tab, "8")
  tab.click("Undo")
  wait(500ms)
  tab.back()
  expect table_and_start(tab) == ("60", "7")
  tab.forward()
  expect table_and_start(tab) == ("120 121 168 119 120", "8")
}

// The result of a trial that ends in step, and every tick up to it.
fn whole_trial(tab: BrowserTab, meanwhile: fn()) -> (Text, List<Heard>) {
  earlier = played().size
  tab.click("Run trial")
  meanwhile()
  said = ending(tab)
  time = said.strip_prefix("In step at ")?.strip_suffix(" s")?.to_float() else panic("not in step")
  end = ((time + 5.0) * 1000.0).round().to_int() else panic("not a time")
  row = tab.texts(css("#stage .serial")).map(it => it.to_int() else panic("not a number"))
  ticks = played()[earlier..]
  (said, heard_by_place(ticks, row, end))
}

test "the result replaces the clock five seconds after the time that it gives, and they tick on" {
  set_time_limit(120s)
  tab = open_bench()
  type_start(tab, "7")
  tab.click("Run trial")
  var shown = List<Text>()
  while is_running(tab) {
    expect rows(tab).is_empty()
    shown.push(clock(tab))
    wait(100ms)
  }

  expect shown.size < 600
  expect shown.all(text => text == trial.seconds(shown.find(text) else 0))
  expect clock(tab) == "In step at {trial.seconds(shown.size - 50)}"
  (said, heard) = (clock(tab), played().size)
  wait(2s)
  expect played().size >= heard + 20 and drawn_camps(tab) == [[1, 2, 3, 4, 5]]
  expect clock(tab) == said and rows(tab) == ["119 121 120 122 118 | Start 7 | {said}"]
}

test "a trial repeats after a flick and a roll, at 3×, muted and with a pause in it" {
  set_time_limit(120s)
  tab = open_bench("/?start=7")
  first = whole_trial(tab, () => {})
  tab.click("Flick metronome 2")
  mouse.drag(tab, plank, plank.moved(right: 20.0))
  wait(500ms)
  mouse.lift(tab)
  for label in ["3×", "Mute"] { tab.click(label) }
  second = whole_trial(
    tab,
    () => for _ in 0..2 {
      wait(1s)
      tab.click("Pause")
    },
  )

  expect second == first and first.1.size > 50
  expect rows(tab) == List.filled(2, "119 121 120 122 118 | Start 7 | {first.0}")
  expect marks(tab).is_empty()
}

test "a trial repeats at 12 and at 144 frames a second" {
  set_time_limit(120s)
  tab = open_bench("/?start=7")
  tab.set_frame_rate(12)
  first = whole_trial(tab, () => {})
  tab.set_frame_rate(144)
  tab.click("3×")
  expect whole_trial(tab, () => {}) == first
}

test "no frame counts for more than 120 ms, and a trial in slower frames has the same result" {
  tab = open_bench("/?start=7")
  tab.set_frame_rate(5)
  tab.click("Run trial")
  wait(10s)
  expect ["5.8 s", "5.9 s", "6.0 s", "6.1 s", "6.2 s"].any(it => it == clock(tab))
  expect ending(tab) == "In step at 17.5 s"
}

test "a trial keeps nothing of a Stop all that's still easing the boards, even after a knock" {
  set_time_limit(120s)
  tab = open_bench("/?table=[117%20117%20123%20123]&start=8843")
  said = "In step at 15.6 s"
  expect run_trial(tab) == said
  tab.click("Stop all")
  expect run_trial(tab) == said
  tab.click("Knock")
  wait(100ms)
  tab.click("Stop all")
  expect run_trial(tab) == said
  expect rows(tab) == List.filled(3, "117 117 123 123 | Start 8843 | {said}")
  expect marks(tab).is_empty()
}

test "a table that was built by hand repeats from its link, where the pieces have other names" {
  set_time_limit(120s)
  tab = open_bench("/?table=[[121%20122%20121]%20[119%20118%20119]]&start=42")
  tab.click("3×")
  (letter_b, past_board_c) = (at(-410.0, -116.0), at(450.0, -116.0))
  mouse.drag_and_drop(tab, letter_b, past_board_c)
  expect tempos(tab) == "119 118 119 121 122 121"
  first = whole_trial(tab, () => {})
  expect tab.texts(css("#stage :is(.serial, .letter)")).join("") == "AC456B123"
  tab.click("Copy a link")
  other = open_bench("/?{tab.copied()?.cut('?').1 else panic("nothing was copied")}")
  tab.close()
  expect other.texts(css("#stage :is(.serial, .letter)")).join("") == "AB123C456"
  expect whole_trial(other, () => {}) == first
}

test "in a trial, nothing passes a clamped board, and another start gives other ticks" {
  set_time_limit(120s)
  tab = open_bench("/?table=[!120%20[121%20122]]&start=5")
  tab.click("3×")
  first = upper_ticks(tab)
  select(tab, "Metronome 1")
  tab.type("Weight", "190")
  expect upper_ticks(tab) == first and first.size > 100
  type_start(tab, "6")
  expect upper_ticks(tab) != first
}

// The ticks of all but metronome 1, in the first 30 seconds of a trial at 3×.
fn upper_ticks(tab: BrowserTab) -> List<Tick> {
  earlier = played().size
  tab.click("Run trial")
  wait(10500ms)
  ticks = played()[earlier..]
  ticks.filter(it => it.number != 1 and it.at <= 30_000)
}

test "a trial ends a pause, clears the table's motion and colors, and begins again if it's running" {
  tab = open_bench()
  tab.click("3×")
  tab.press("r")
  while drawn_camps(tab).is_empty() { wait(200ms) }
  for label in ["Hold board A", "Pause"] { tab.press_in(label, "enter") }
  expect foot(tab, "board-a") != (0.0, 0.0)
  for _ in 0..2 {
    expect tab.count(css(".marks")) > 0
    tab.press("r")
    expect clock(tab) == "0.0 s" and tab.attribute("Pause", "aria-pressed") == "false"
    expect foot(tab, "board-a") == (0.0, 0.0) and tab.is_visible("Let go of board A")
    expect [1, 2, 3, 4, 5].all(number => lean(tab, number) == 0.0)
    expect drawn_camps(tab).is_empty() and tab.count(css(".marks")) == 0
    wait(1s)
  }
}

test "Start them, Scatter and the experiments begin no trial" {
  tab = open_bench()
  for label in ["Start them", "Scatter", "The tower"] {
    tab.click(label)
    wait(1s)
    expect clock(tab) == no_trial
  }
}

test "a tap on an arm, a press on a plank or a weight that's slid away and back interrupts" {
  set_time_limit(120s)
  tab = open_bench()
  tab.click("Run trial")
  wait(3s)
  is_paused = each(false, true)
  if is_paused { tab.click("Pause") }
  match each("arm", "plank", "weight") {
    "arm" => mouse.rest_on(tab, arm_3)
    "plank" => mouse.rest_on(tab, plank)
    else => {
      mouse.drag(tab, arm_3, arm_3.moved(down: 20.0))

      // The slide set out from four pixels below the press.
      mouse.move(tab, arm_3.moved(down: 4.0))
    }
  }

  mouse.lift(tab)
  expect clock(tab) == "Interrupted" and tempos(tab) == "119 121 120 122 118"
  if is_paused { return }
  tab.click("3×")
  while not tab.is_visible("All in step") { wait(500ms) }
  wait(2s)
  expect clock(tab) == "Interrupted" and rows(tab).is_empty()
}

test "every other way to disturb the table interrupts, and no result comes when they agree" {
  set_time_limit(120s)
  tab = open_bench()
  for label in ["The rebel", "Falling into step", "The rebel"] { tab.click(label) }
  tab.back()
  select(tab, "Metronome 2")
  tab.type("Weight", "120")
  tab.click("Run trial")
  wait(3s)
  expect clock(tab) == "3.0 s"
  match each(
    "Scatter",
    "Stop all",
    "Knock",
    "Undo",
    "Falling into step",
    "Add a metronome",
    "Add a board",
    "Remove",
    "Flick",
    "Stop",
    "Hold board A",
    "Weight",
    "Stands on",
    "arrow",
    "back",
    "forward",
  ) {
    "Weight" => tab.type("Weight", "121")
    "Stands on" => tab.type("Stands on", "On the table")
    "arrow" => tab.press_in("Hold board A", "left")
    "back" => tab.back()
    "forward" => tab.forward()
    label => tab.press_in(label, "enter")
  }

  expect clock(tab) == "Interrupted"
  tab.click("3×")
  wait(10s)
  expect clock(tab) == "Interrupted" and rows(tab).is_empty()
}

test "looking, listening and waiting don't disturb a trial" {
  set_time_limit(120s)
  tab = open_bench("/?start=7")
  tab.click("3×")
  first = whole_trial(tab, () => {})
  second = whole_trial(tab, () => {
    wait(1s)
    for label in ["Metronome 2", "Board A", "¼×", "Mute", "Copy a link", "Draw a different start"] {
      tab.click(label)
      wait(200ms)
    }

    for key in ["escape", "ctrl+z", "delete", "p", "p", "?", "escape"] { tab.press(key) }
    type_start(tab, "8")
    tab.type("Voice", "Bells")
    tab.hide()
    wait(1s)
    tab.show()
    tab.click("3×")
  })

  expect second == first and tab.value("Start") == "8"
  expect rows(tab) == List.filled(2, "119 121 120 122 118 | Start 7 | {first.0}")
}

test "a right click neither clamps a board nor flicks an arm, so it leaves a trial running" {
  tab = open_bench("/?table=[120%20130]")
  tab.click("Run trial")
  wait(1s)
  for label in ["Hold board A", "Flick metronome 1"] { tab.right_click(label) }
  expect not is_held(tab) and is_running(tab)
}

test "a knock that no board takes ends a pause, and leaves a trial running" {
  tab = open_bench(each("/?table=120%20121", "/?table=[!120%20[121]]"))
  tab.click("Run trial")
  wait(1s)
  for label in ["Pause", "Knock"] { tab.click(label) }
  expect is_running(tab) and tab.attribute("Pause", "aria-pressed") == "false"
}

test "no trial begins while a finger is on a plank, and the board is still held" {
  tab = open_bench()
  store_rows(tab, [("[90 90]", 7, :in_step(100))])
  finger.press(tab, plank)
  match each("r", "enter", "Run trial", "Run again") {
    "r" => tab.press("r")
    "enter" => tab.press_in("Run again", "enter")
    button => second_finger.tap(tab, on_button(button))
  }

  expect clock(tab) == no_trial and tab.is_visible(busy_message)
  expect table_and_start(tab) == ("119 121 120 122 118", "1") and tab.is_disabled("Undo")
  expect is_held(tab)
  finger.lift(tab)
  tab.press("r")
  expect clock(tab) == "0.0 s"
}

test "no trial begins in the middle of any drag, and one does once it's over" {
  set_time_limit(120s)
  tab = open_bench()
  select(tab, "Metronome 1")
  drag = each("arm", "weight", "piece", "key", "slider", "removed slider")
  match drag {
    "arm" => mouse.drag(tab, arm_3, arm_3.moved(right: 50.0))
    "weight" => mouse.drag(tab, arm_3, arm_3.moved(down: 30.0))
    "piece" => mouse.drag(tab, number_3, beside_the_board)
    "key" => {
      tab.focus("Flick metronome 1")
      tab.key_down("left")
    }
    else => mouse.press(tab, on_slider(40.0))
  }

  tab.press("r")
  expect clock(tab) == no_trial and tab.is_visible(busy_message)
  if drag == "removed slider" { tab.press("delete") }
  if drag == "key" { tab.key_up("left") } else { mouse.lift(tab) }
  tab.press("r")
  expect clock(tab) == "0.0 s"
}

test "a trial needs two metronomes" {
  tab = open_bench(each("/?table=", "/?table=[120]"))
  tab.click("Run trial")
  wait(1s)
  expect clock(tab) == no_trial and tab.is_visible("A trial needs at least two metronomes.")
  expect played().is_empty()
}

test "an R that's kept down begins just one trial" {
  tab = open_bench()
  tab.key_down("r")
  wait(1s)
  before = clock(tab)
  tab.key_repeat("r")
  expect clock(tab) == before and before != "0.0 s"
}

fn run_row_again(tab: BrowserTab, number: Int) {
  tab.click(css("tbody tr:nth-child({number}) button", text: "Run again"))
}

test "the rebel is tamed by one weight, is run again, and Back returns the tamed table" {
  set_time_limit(120s)
  tab = open_bench()
  for label in ["3×", "The rebel"] { tab.click(label) }
  expect run_trial(tab) == "Not in step one camp of 4"
  select(tab, "Metronome 3")
  tab.type("Weight", "122")
  said = run_trial(tab)
  expected = [
    "120 121 122 119 120 | Start 1 | {said}",
    "120 121 168 119 120 | Start 1 | Not in step one camp of 4",
  ]
  expect said.starts_with("In step at ") and rows(tab) == expected and marks(tab) == ["122"]
  run_row_again(tab, 2)
  expect tempos(tab) == "120 121 168 119 120" and clock(tab) == "0.0 s"
  expect caption(tab) == ["The rebel", Experiment.rebel.hint()]
  wait(1s)
  expect clock(tab) == "3.0 s"
  tab.back()
  heard = played().size
  wait(10s)
  expect tempos(tab) == "120 121 122 119 120" and played().size == heard
  expect clock(tab) == "Interrupted" and rows(tab) == expected
  tab.reload()
  expect rows(tab) == expected
}

test "Run again brings back the table, its hint and its start, and gets the same result" {
  set_time_limit(120s)
  tab = open_bench("/?experiment=bridge&table=[![]%20[119%20118%20119%20121%20122%20121]]&start=7")
  tab.click("3×")
  said = run_trial(tab)
  tab.visit("/?table=60&start=9")
  tab.click("3×")
  run_row_again(tab, 1)
  expect table_and_start(tab) == ("119 118 119 121 122 121", "7")
  expect caption(tab)[0] == "The bridge" and tab.is_visible("Let go of board A")
  expect ending(tab) == said and rows(tab)[0] == rows(tab)[1] and marks(tab).is_empty()

  // As with an experiment, Undo leaves the start alone, and Back returns the old one.
  (way, old_start) = each(("Undo", "7"), ("Back", "9"))
  if way == "Undo" { tab.click("Undo") } else { tab.back() }
  expect table_and_start(tab) == ("60", old_start) and caption(tab) == [own_table]
}

test "Run again on the table that's already there is no step for Undo or Back" {
  tab = open_bench("/?table=60")
  tab.visit("/?table=[90%2090]&start=3")
  store_rows(tab, [("[90 90]", 7, :in_step(100))])
  for _ in 0..2 { run_row_again(tab, 1) }
  expect tab.address().ends_with("&start=7") and tab.is_disabled("Undo") and is_running(tab)
  tab.back()
  expect tempos(tab) == "60"
}

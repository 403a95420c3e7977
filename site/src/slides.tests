// However a slide of a weight ends, it's kept, it goes in the address, and it's a step for Undo.
import test_tabs { BrowserTab, wait }
import ./aiming { Aim, arm_3, at, finger, mouse, on_slider }
import ./helpers {
  FakeSpeaker, open_bench, phone, resize, select, store_rows, table_in_address, tempos,
}
import ./sound/playback { Speaker }

with test_tabs, Speaker = FakeSpeaker {}

// The point of the Weight slider that sets this tempo. Its thumb is 16 pixels wide.
fn on_slider_at(tab: BrowserTab, tempo: F64) -> Aim {
  on_slider(8.0 + (tab.bounding_box("Weight").width - 16.0) * (tempo - 60.0) / 140.0)
}

type Ending = lift | interrupt | leave_window | escape

test "however a slide ends, the address has what's shown, and one Undo takes it back" {
  set_time_limit(180s)
  weight_1 = at(-61.0, -200.0)
  [from, part_way, to] = each(
    [140.0, 165.0, 185.0].map(x => on_slider(x)),
    [0.0, 25.0, 45.0].map(down => weight_1.moved(down: down)),
  ) else panic("not three places")
  pointer = each(finger, mouse)
  tab = open_bench("/?table=[120%20130]")
  for ending in Ending.all {
    if ending == :interrupt and pointer == mouse { continue }
    select(tab, "Metronome 1")
    pointer.drag(tab, from, part_way)

    // Something that's no change to the table comes in the middle.
    tab.press_in(["Flick metronome 2", "Metronome 1"][Int(ending) % 2], "enter")
    pointer.move(tab, to)
    match ending {
      :lift => pointer.lift(tab)
      :interrupt => tab.cancel_touch()
      :leave_window => tab.hide()
      :escape => tab.press("escape")
    }

    wait(500ms)
    tab.show()
    expect tempos(tab) != "120 130"
    expect (ending, table_in_address(tab)) == (ending, some("[{tempos(tab)}]"))
    if ending is :leave_window | :escape { pointer.lift(tab) }

    tab.press("ctrl+z")
    expect (ending, tempos(tab), tab.is_disabled("Undo")) == (ending, "120 130", true)
  }
}

test "a slide that's interrupted is in the address and a link, and one Undo takes it back" {
  set_time_limit(120s)
  tab = open_bench("/?table=[120%20130]")
  resize(tab, phone)
  tab.tap("Metronome 1")
  width = tab.bounding_box("Weight").width
  finger.drag(tab, on_slider(width * 0.43), on_slider(width * 0.705))
  if each(true, false) { tab.cancel_touch() } else { tab.hide() }
  wait(500ms)
  tab.show()
  expect tempos(tab) == "160 130" and table_in_address(tab) == "[160 130]"
  tab.press_in("Copy a link", "enter")
  expect tab.copied()?.ends_with("table=%5B160%20130%5D") == true
  tab.press_in("Undo", "enter")
  expect tempos(tab) == "120 130" and tab.value("Weight") == "120" and tab.is_disabled("Undo")
}

test "a slide is finished when its pointer lifts, though the browser reported its change earlier" {
  tab = open_bench("/?table=120")
  select(tab, "Metronome 1")
  mouse.drag(tab, on_slider(40.0), on_slider(0.0))
  tab.focus("Knock")
  wait(500ms)
  expect table_in_address(tab) == "120"
  mouse.lift(tab)
  wait(500ms)
  expect table_in_address(tab) == "60"
}

test "a swipe to scroll that begins on the slider sets the weight, which is kept at once" {
  tab = open_bench("/?table=120")
  resize(tab, phone)
  tab.tap("Metronome 1")
  finger.drag(tab, on_slider(4.0), on_slider(4.0).moved(down: -80.0))
  wait(500ms)
  expect tempos(tab) == "60" and table_in_address(tab) == "60"
}

// Chromium takes a diagonal swipe for a scroll, and cancels its pointer, yet goes on sliding.
test "a slide that outlasts its pointer is kept when the touch is interrupted, or by Run again" {
  tab = open_bench("/?table=120")
  store_rows(tab, [("[90 90]", 1, :in_step(100))])
  resize(tab, phone)
  tab.tap("Metronome 1")
  finger.drag(tab, on_slider(40.0), on_slider(40.0).moved(right: 30.0, down: -30.0))
  finger.move(tab, on_slider_at(tab, 180.0))
  expect tempos(tab) == "180"
  if each(true, false) {
    tab.cancel_touch()
  } else {
    tab.press_in("Run again", "enter")
    expect tempos(tab) == "90 90"
    tab.back()
  }

  wait(500ms)
  expect table_in_address(tab) == "180"
}

test "a weight whose slider is closed in the middle of a drag is kept, and can be undone" {
  tab = open_bench("/?table=120")
  select(tab, "Metronome 1")
  mouse.drag(tab, on_slider(40.0), on_slider(0.0))
  tab.press("escape")
  mouse.lift(tab)
  wait(1s)
  expect tab.address().ends_with("table=60")
  tab.press("ctrl+z")
  expect tempos(tab) == "120"
}

test "whichever key cuts a slider's drag short, Undo goes back through it as a step of its own" {
  tab = open_bench("/?table=120")
  tab.click("Add a metronome")
  select(tab, "Metronome 1")
  mouse.drag(tab, on_slider(40.0), on_slider(0.0))
  for key in each("", "escape", "delete ctrl+z").words() { tab.press(key) }
  expect tempos(tab) == "60 120"
  tab.press("ctrl+z")
  expect tempos(tab) == "120 120"
}

test "Back returns a weight that was still being dragged when the experiment was chosen" {
  tab = open_bench()
  if each(true, false) {
    mouse.drag(tab, arm_3.moved(down: 20.0), arm_3.moved(down: -80.0))
  } else {
    select(tab, "Metronome 3")
    mouse.drag(tab, on_slider(40.0), on_slider(0.0))
  }

  tab.press_in("Falling into step", "enter")
  mouse.lift(tab)
  tab.back()
  expect tempos(tab) == "119 121 60 122 118"
}

test "each beat of a slide by the keyboard is a step for Undo, which keeps the last 100" {
  set_time_limit(120s)
  tab = open_bench("/?table=60")
  select(tab, "Metronome 1")
  tab.focus("Weight")
  for _ in 0..110 { tab.press("right") }
  expect tempos(tab) == "170"
  tab.click("Undo")
  expect tempos(tab) == "169"
  for _ in 1..100 { tab.click("Undo") }
  expect tempos(tab) == "70" and tab.is_disabled("Undo")
}

test "a change in the middle of a slide is a step of its own, between the slide's two parts" {
  tab = open_bench("/?table=[120%20130]")
  select(tab, "Metronome 1")
  mouse.drag(tab, on_slider_at(tab, 120.0), on_slider_at(tab, 140.0))
  tab.press_in("Hold board A", "enter")
  mouse.move(tab, on_slider_at(tab, 160.0))
  mouse.lift(tab)
  for expected in ["[!160 130]", "[!140 130]", "[140 130]", "[120 130]"] {
    wait(500ms)
    expect table_in_address(tab) == expected
    tab.press("ctrl+z")
  }
}

test "a new selection in the middle of a slide cuts it into two steps" {
  tab = open_bench()
  mouse.drag(tab, arm_3, arm_3.moved(down: 20.0))
  select(tab, "Metronome 1")
  mouse.move(tab, arm_3.moved(down: 200.0))
  mouse.lift(tab)
  for expected in ["119 121 200 122 118", "119 121 144 122 118", "119 121 120 122 118"] {
    expect tempos(tab) == expected
    tab.press("ctrl+z")
  }
}

import test_tabs { BoundingBox, BrowserTab, css, wait }
import ./aiming { at, finger, on_button, second_finger }
import ./helpers {
  FakeSpeaker, caption, desktop, foot, is_inside, lean, open_bench, played, resize, select, tempos,
}
import ./rules/rig { Tick }
import ./sound/playback { Speaker }

with test_tabs, Speaker = FakeSpeaker {}

fn numbers(ticks: [Tick]) -> List<Int> {
  List.filled_by(12, i => i + 1).filter(n => ticks.any(it => it.number == n))
}

// How many pixels from the window's left each board is drawn.
fn planks(tab: BrowserTab) -> List<F64> {
  tab.bounding_boxes(css("[id^=board-] .plank")).map(it => it.x)
}

// Whether each board goes at least 5 pixels to the right, within a second of being knocked.
fn jolted(tab: BrowserTab, knock: fn()) -> List<Bool> {
  resize(tab, desktop)
  before = planks(tab)
  var found = List.filled(before.size, false)
  knock()
  for _ in 0..10 {
    wait(100ms)
    for i, x in planks(tab) { found[i] = found[i] or x >= before[i] + 5.0 }
  }

  found
}

test "a knock that's the first thing done starts all five, and changes nothing else" {
  set_time_limit(120s)
  tab = open_bench("/?table=60")
  tab.visit("/")
  wait(500ms)
  before = (tab.address(), caption(tab))
  expect jolted(tab, () => tab.click("Knock")) == [true]
  wait(2s)
  expect Speaker.wake.calls.size > 0 and numbers(played()) == [1, 2, 3, 4, 5]
  wait(10s)
  earlier = played().size
  wait(1s)
  expect numbers(played()[earlier..]) == [1, 2, 3, 4, 5]
  expect tab.is_disabled("Undo") and (tab.address(), caption(tab)) == before
  tab.back()
  expect tab.address().ends_with("table=60")
}

test "K jolts the tower from its bottom to its top, or as far as a clamp" {
  set_time_limit(120s)
  tab = open_bench("/?experiment=tower")
  (clamp, expected) = each(
    ("", [true, true, true]),
    ("C", [true, true, false]),
    ("B", [true, false, false]),
    ("A", [false, false, false]),
  )
  if clamp != "" { tab.press_in("Hold board {clamp}", "enter") }
  expect jolted(tab, () => tab.press("k")) == expected
}

test "an empty board rolls back to its middle, and a metronome on the table never stirs" {
  set_time_limit(120s)
  tab = open_bench("/?table=[]%20120")
  resize(tab, desktop)
  middle = planks(tab)[0]
  expect jolted(tab, () => tab.click("Knock")) == [true]
  for half_seconds in 3..=40 {
    wait(500ms)
    expect lean(tab, 1) == 0.0
    if half_seconds >= 30 { expect planks(tab)[0].is_near(middle, 1.0) }
  }

  expect played().is_empty()
}

test "with no boards, a knock moves nothing" {
  tab = open_bench("/?table=120%20121")
  before = (foot(tab, "metronome-1"), foot(tab, "metronome-2"))
  tab.click("Knock")
  for _ in 0..20 {
    wait(100ms)
    expect lean(tab, 1) == 0.0 and lean(tab, 2) == 0.0
    expect (foot(tab, "metronome-1"), foot(tab, "metronome-2")) == before
  }

  expect played().is_empty()
}

test "a metronome on the table keeps its beat through five knocks" {
  tab = open_bench("/?table=120%20[121%20122]")
  tab.click("Start them")
  wait(20s)
  earlier = played().size
  for _ in 0..5 {
    tab.click("Knock")
    wait(1s)
  }

  own = played()[earlier - 6..].filter(it => it.number == 1)
  expect own.size > 10
  for i in 1..own.size { expect (own[i].at - own[i - 1].at - 500).abs() <= 10 }
}

// The first twenty ticks that follow a knock on a fresh page, whose table's clock is still at 0.
fn ticks_after(frame_rate: Int, speed: Str, knock: fn(BrowserTab)) -> List<Tick> {
  tab = open_bench()
  tab.set_frame_rate(frame_rate)
  tab.click(speed)
  earlier = played().size
  knock(tab)
  while played().size < earlier + 20 { wait(200ms) }
  tab.close()
  played()[earlier..earlier + 20]
}

fn keep_down(tab: BrowserTab, key: Str) {
  tab.key_down(key)
  for _ in 0..10 {
    wait(200ms)
    tab.key_repeat(key)
  }

  tab.key_up(key)
}

test "a knock is equally hard at any speed or frame rate, and a key that's kept down knocks once" {
  set_time_limit(120s)
  once = ticks_after(60, "1×", tab => tab.click("Knock"))
  (frame_rate, speed, key) =
    each((60, "3×", "k"), (12, "3×", "k"), (144, "1×", "k"), (12, "¼×", "k"), (12, "1×", "enter"))
  again = ticks_after(frame_rate, speed, tab => {
    tab.focus("Knock")
    keep_down(tab, key)
  })

  expect again == once
}

test "a knock ends a pause and keeps the selection, and Stop all stops it before the next frame" {
  tab = open_bench()
  tab.click("Start them")
  wait(2s)
  select(tab, "Metronome 2")
  tab.click("Pause")
  tab.click("Knock")
  expect tab.attribute("Pause", "aria-pressed") == "false"
  expect tab.texts(css("[aria-label=Selection] h2")) == ["Metronome 2"]
  wait(1s)
  for label in ["Knock", "Stop all"] { tab.click(label) }
  earlier = played().size
  wait(10s)
  expect earlier > 10 and played().size == earlier
}

test "one finger can knock while another holds a board, and each tap knocks once" {
  set_time_limit(120s)
  once = ticks_after(12, "1×", tab => tab.click("Knock"))
  expect ticks_after(12, "1×", tab => tab.tap("Knock")) == once

  tab = open_bench("/?table=[[[120]]]")
  resize(tab, desktop)
  plank_b = at(120.0, -116.0)
  finger.press(tab, plank_b)
  found = jolted(tab, () => second_finger.tap(tab, on_button("Knock")))
  expect found == [true, false, false] and tab.count(css("#board-b .clamp")) == 1
}

fn is_over(outer: BoundingBox, inner: BoundingBox) -> Bool {
  outer.x <= inner.x and inner.x + inner.width <= outer.x + outer.width
}

test "forty knocks leave the crowd's boards on their cans, and every piece in the picture" {
  set_time_limit(180s)
  tab = open_bench()
  resize(tab, desktop)
  tab.click("The crowd")
  wait(500ms)
  before = (tempos(tab), tab.address())
  picture = tab.bounding_box(css("#stage"))
  for half in 0..80 {
    if half % 2 == 0 { tab.press("k") }
    wait(125ms)
    [lower, upper] = tab.bounding_boxes(css("[id^=board-] .plank")) else panic("not two boards")
    cans = tab.bounding_boxes(css("#stage .wrapper"))
    expect cans.size == 4 and cans.all(it => is_over(lower, it))
    expect cans[2..].all(it => is_over(upper, it))
    pieces = tab.bounding_boxes(css("#stage :is(.case, .arm)")) + [lower, upper] + cans
    expect pieces.all(it => is_inside(it, picture))
  }

  expect (tempos(tab), tab.address()) == before
}

import test_tabs { BoundingBox, BrowserTab, css, open_blank_tab, wait }
import ../helpers {
  FakeSpeaker, Screen, clock, desktop, is_inside, is_running, marks, open_bench, phone, resize,
  rows, run_trial, store_rows, type_start,
}
import ../rules/arm { Arm }
import ../rules/fixtures { rig_of }
import ../rules/trial { Outcome, Start }
import ../sound/playback { Speaker }

with test_tabs, Speaker = FakeSpeaker {}

fn open_fast(address: Str) -> BrowserTab {
  tab = open_bench(address)
  tab.click("3×")
  tab
}

fn delete_row(tab: BrowserTab, number: Int) {
  tab.click(css("tbody tr:nth-child({number}) [aria-label='Delete this row']"))
}

test "a table that doesn't agree gets its camps at 120 seconds" {
  set_time_limit(120s)
  (query, figures, camps) = each(
    ("experiment=camps", "108 161 108 160 108 159", "camps of 3 and 3"),
    ("table=[!100%20140]", "100 140", "no camps"),
  )
  tab = open_fast("/?{query}")
  tab.click("Run trial")
  wait(39900ms)
  expect clock(tab) == "119.7 s" and rows(tab).is_empty()
  wait(200ms)
  expect clock(tab) == "Not in step {camps}" and tab.count(css(".bar")) == 0
  expect rows(tab) == ["{figures} | Start 1 | Not in step {camps}"]
  expect tab.is_visible("Let go of board A") == query.contains("!")
  expect tab.texts(css(".lock")).is_empty() != query.contains("!")
}

test "a row draws what stands on what, and which boards are clamped" {
  tab = open_bench()
  store_rows(tab, [("60 [70 [!80 90] 100] []", 1, :not_in_step([]))])
  expect rows(tab) == ["60 70 80 90 100 | Start 1 | Not in step no camps"]
  expect tab.texts(css(".board .figure")) == ["70", "80", "90", "100"]
  expect tab.texts(css(".board:has(> .lock) .figure")) == ["80", "90"]
  expect tab.count(css(".board")) == 3 and tab.count(css(".board .board")) == 1
}

fn bars(tab: BrowserTab) -> List<Text?> {
  List.filled_by(3, i => tab.attribute(css("tr:nth-child({i + 1}) .bar"), "style"))
}

test "marks go by the next older row, and bars by the longest time, even after a deletion" {
  tab = open_bench()
  store_rows(tab, [
    ("[] [120 122]", 7, :in_step(50)),
    ("[!] [120 121]", 7, :in_step(200)),
    ("[] [120 122]", 8, :in_step(100)),
    ("[120 123]", 9, :in_step(25)),
  ])
  expect marks(tab) == ["Not clamped", "122", "Clamped", "121", "7"]
  expect bars(tab) == ["width: 25%;", "width: 100%;", "width: 50%;"]
  delete_row(tab, 2)
  expect marks(tab) == ["7"]
  expect bars(tab) == ["width: 50%;", "width: 100%;", "width: 25%;"]
}

test "a control with its board clamped is in step by luck, and has no bar, even after a reload" {
  set_time_limit(120s)
  tab = open_fast("/?table=[120%20121]")
  expect run_trial(tab) == "In step at 10.4 s"
  tab.press_in("Hold board A", "enter")
  expect run_trial(tab) == "In step by luck at 97.3 s"

  // The result goes by the table that the trial had.
  tab.press_in("Let go of board A", "enter")
  expect clock(tab) == "In step by luck at 97.3 s"
  for _ in 0..2 {
    expect rows(tab)
      == ["120 121 | Start 1 | In step by luck at 97.3 s", "120 121 | Start 1 | In step at 10.4 s"]
    expect tab.count(css(".bar")) == 1
    expect tab.attribute(css("tr:nth-child(2) .bar"), "style") == "width: 100%;"
    tab.reload()
  }
}

test "a row that was stored before the page spoke of luck says so too" {
  tab = open_bench()
  row = `"arrangement":"[!120 121]","experiment":"gather","start":1,"outcome":{"in_step":973}`
  tab.store(:local, "notebook", `{"entries":[{"id":"old",` + row + "}]}")
  tab.reload()
  expect rows(tab) == ["120 121 | Start 1 | In step by luck at 97.3 s"]
  expect tab.count(css(".bar")) == 0
}

// From two to four metronomes, on up to five boards, of which some are clamped.
fn random_table() -> Text {
  var words: List<Text> = List.filled(2 + Random.below(3), "120")
  for _ in 0..Random.below(6) {
    (from, to) = (Random.below(words.size + 1), Random.below(words.size + 1))
    words.insert(max(from, to), "]")
    words.insert(min(from, to), if Random.below(4) == 0 { "[!" } else { "[" })
  }

  if words.size < 12 and Random.below(2) == 0 { "[{words.join(" ")}]" } else { words.join(" ") }
}

// Whether a push on any one arm makes a difference to all the others, by the physics itself.
fn all_feel_each_other(arrangement: Str) -> Bool {
  rig = rig_of(arrangement)
  for pushed in 0..rig.metronomes.size {
    var disturbed = copy rig
    disturbed.metronomes[pushed].arm = Arm(angle: 0.5)
    for _ in 0..20 { disturbed = disturbed.stepped() }
    if disturbed.metronomes.any(it => it.arm.speed == 0.0) { return false }
  }

  true
}

test "a row has a plain In step, and a bar, just if its metronomes all feel each other" {
  set_time_limit(120s)
  tab = open_bench()
  var earned = 0
  for _ in 0..10 {
    tables = List.filled_by(20, _ => random_table())
    store_rows(tab, tables.map(it => (it, Start(1), Outcome.in_step(100))))
    for i, said in tab.texts(css(".result")) {
      is_earned = all_feel_each_other(tables[i])
      expected = if is_earned { "In step at 10.0 s" } else { "In step by luck at 10.0 s" }
      has_bar = tab.count(css("tr:nth-child({i + 1}) .bar")) == 1
      expect (tables[i], said, has_bar) == (tables[i], expected, is_earned)
      if is_earned { earned += 1 }
    }
  }

  expect 50 < earned < 150
}

test "after 21 results there are the last twenty, and a deletion survives a reload" {
  set_time_limit(180s)
  tab = open_fast("/?table=[200%20200]")
  var expected = List<Text>()
  for start in 1..=21 {
    type_start(tab, "{start}")
    expected.insert(0, "200 200 | Start {start} | {run_trial(tab)}")
  }

  expect rows(tab) == expected[..20]
  delete_row(tab, 1)
  tab.reload()
  expect rows(tab) == expected[1..20]
}

test "the notebook survives experiments, Undo, Back and Forward, and isn't part of a link" {
  tab = open_fast("/?table=[200%20200]")
  expected = "200 200 | Start 1 | {run_trial(tab)}"
  expect tab.address() == "/?experiment=gather&table=%5B200%20200%5D"
  for label in ["The rebel", "Undo", "The tower"] { tab.click(label) }
  tab.back()
  tab.forward()
  expect rows(tab) == [expected]
}

test "two tabs that run trials at once keep each other's rows" {
  set_time_limit(120s)
  (one, other) = (open_fast("/?table=[200%20200]"), open_fast("/?table=[190%20190]"))
  for tab in [one, other] { tab.click("Run trial") }
  wait(15s)
  expected = ["190 190 | Start 1 | {clock(other)}", "200 200 | Start 1 | {clock(one)}"]
  expect rows(one).sorted() == expected and rows(other) == rows(one)
}

test "if the browser won't store the notebook, it works until the reload" {
  set_time_limit(120s)
  tab = open_fast("/?table=[200%20200]")
  warning = "This browser won't store it past a reload."
  expect not tab.is_visible(warning)
  tab.set_storage_full(true)
  var expected = List<Text>()
  for start in 1..=3 {
    type_start(tab, "{start}")
    expected.insert(0, "200 200 | Start {start} | {run_trial(tab)}")
  }

  expect rows(tab) == expected and tab.is_visible(warning)
  delete_row(tab, 2)
  for label in ["The rebel", "Undo"] { tab.click(label) }
  tab.back()
  expect rows(tab) == [expected[0], expected[2]]
  tab.reload()
  expect rows(tab).is_empty()
}

test "a notebook that can't be read is started afresh" {
  tab = open_fast("/?table=[200%20200]")
  tab.store(:local, "notebook", `{"entries":[7]}`)
  tab.reload()
  said = run_trial(tab)
  expect rows(tab) == ["200 200 | Start 1 | {said}"]
}

// Opens a page whose notebook is full of rows that take as much room as any can.
fn open_crowded(screen: Screen) -> BrowserTab {
  tab = open_blank_tab()
  if each(true, false) { tab.add_touch_screen() }
  resize(tab, screen)
  tab.visit("/?experiment=crowd")
  tab.set_frame_rate(10)
  six = "188 ".repeat(6)
  arrangement = each("[![![![![!{six}{six}]]]]]", "188 [![![!{six}]] [!188 188 188]] [!188 188]")
  picture = tab.bounding_box(css("#stage"))
  outcome = each(Outcome.not_in_step([2, 2, 2, 2, 2, 2]), Outcome.in_step(1150))
  row: (Text, Start, Outcome) = (arrangement, 9999, outcome)
  store_rows(tab, List.filled(20, row))
  expect tab.count(css("tbody tr")) == 20 and tab.bounding_box(css("#stage")) == picture
  expect not tab.overflows_horizontally(css("html, .trial, .results, td"))
  tab
}

test "a desktop shows the picture, the controls, the clock and three rows, with no piece covered" {
  set_time_limit(120s)
  tab = open_crowded(desktop)
  tab.click("Run trial")
  picture = tab.bounding_box(css("#stage"))
  beside = tab.bounding_boxes(css(".trial :is(button, input), [role=timer], .results"))
  expect desktop.shows(picture) and beside.size == 5
  expect beside.all(it => desktop.shows(it) and not it.overlaps(picture))
  expect tab.bounding_boxes(css("#stage :is(.case, .plank)")).all(it => is_inside(it, picture))
  list = tab.bounding_box(css(".results"))
  expect tab.bounding_boxes(css("tbody tr"))[..3].all(it => is_inside(it, list))
}

test "a phone shows Knock, Run trial and the clock with the picture, even after Run again" {
  set_time_limit(120s)
  tab = open_crowded(phone)
  for button in [css("button", text: "Run trial"), css("tr:last-child button", text: "Run again")] {
    tab.click(button)
    boxes = tab.bounding_boxes(css("#stage, .trial button, .clock")) + [tab.bounding_box("Knock")]
    expect is_running(tab) and boxes.all(it => phone.shows(it))
  }
}

const small_phone = Screen { width: 340, height: 640 }

// Where the picture and the clock are, on a desktop and on two phones.
fn places(tab: BrowserTab) -> List<List<BoundingBox>> {
  [desktop, phone, small_phone].map(screen => {
    resize(tab, screen)
    expect is_inside(tab.bounding_box(css(".clock [role=status]")), tab.bounding_box(css(".clock")))
    expect not tab.overflows_horizontally(css("html, .clock"))
    tab.bounding_boxes(css("#stage, .clock"))
  })
}

test "a result by luck fits in the clock's place, and moves nothing" {
  set_time_limit(180s)
  tab = open_fast("/?table=[!120%20121]")
  before = places(tab)
  expect run_trial(tab) == "In step by luck at 97.3 s" and places(tab) == before
}

test "a full notebook fits a small phone and a tablet" {
  set_time_limit(120s)
  _ = open_crowded(each(small_phone, Screen { width: 800, height: 1280 }))
}

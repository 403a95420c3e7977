// Ways to read the page, which the page tests share.
import json
import test_tabs { BoundingBox, BrowserTab, css, open_tab, role, wait }
import web
import ./rules/notebook { Entry, Notebook }
import ./rules/rig { Tick }
import ./rules/trial { Outcome, Start }
import ./sound/playback { Cue, Frame, Speaker }

pub data FakeSpeaker {}

pub FakeSpeaker is Speaker {
  fn wake(self) {}
  fn keep_pace(self, _frame: Frame) {}
  fn play(self, _tick: Tick, _cue: Cue) {}
}

// Every tick that the speaker has been sent in this test.
pub fn played() -> List<Tick> { Speaker.play.calls.map(call => call.args.tick) }

// Opens the page with few frames a second, so that long waits are quick.
pub fn open_bench(address: Str = "/") -> BrowserTab {
  tab = open_tab(address)
  tab.set_frame_rate(10)
  tab
}

// Where the piece with this id is drawn standing.
pub fn foot(tab: BrowserTab, id: Str) -> (F64, F64) {
  transform = tab.attribute(css("g:has(> #{id})"), "transform") else panic("no such piece")
  (x, y) = transform.replace("translate(", "").replace(")", "").cut(' ')
  (x.to_float() else panic("no x"), y?.to_float() else panic("no y"))
}

pub fn select(tab: BrowserTab, piece: Str) { tab.press_in(role(:button, piece), "enter") }

pub fn type_start(tab: BrowserTab, text: Str) {
  tab.type("Start", text)
  tab.press("enter")
}

// What the trial's clock shows, or the result in its place.
pub fn clock(tab: BrowserTab) -> Text { tab.texts(css(".clock")).join("") }

pub const no_trial = "No trial yet"

pub fn is_running(tab: BrowserTab) -> Bool { tab.count(css("[role=timer]")) == 1 }

// Waits for a running trial to end, and returns what the page then says.
pub fn ending(tab: BrowserTab) -> Text {
  expect is_running(tab)
  while is_running(tab) { wait(500ms) }
  clock(tab)
}

// Runs a trial to its end.
pub fn run_trial(tab: BrowserTab) -> Text {
  tab.press_in("Run trial", "enter")
  ending(tab)
}

// Each row of the notebook, as in "120 121 | Start 7 | In step at 18.4 s".
pub fn rows(tab: BrowserTab) -> List<Text> {
  List.filled_by(tab.count(css(".notebook tbody tr")), i => {
    cells = ".notebook tbody tr:nth-child({i + 1}) td"
    figures = tab.texts(css("{cells}:first-child .figure")).join(" ")
    "{figures} | {tab.texts(css("{cells}:is(:nth-child(2), :nth-child(3))")).join(" | ")}"
  })
}

pub fn marks(tab: BrowserTab) -> List<Text> { tab.texts(css(".notebook mark")) }

// Puts these in the browser's notebook, as another tab would.
pub fn store_rows(tab: BrowserTab, newest_first: [(Text, Start, Outcome)]) {
  var book = Notebook()
  for i, (arrangement, start, outcome) in reverse newest_first {
    book.add(Entry { id: "{i}", arrangement, experiment: :gather, start, outcome })
  }

  tab.store(:local, "notebook", json.encode(book))
}

// The tempos that are written on the metronomes, from left to right.
pub fn tempos(tab: BrowserTab) -> Text { tab.texts(css("#stage .tempo")).join(" ") }

// The degrees by which a metronome's arm is drawn leaning to the right.
pub fn lean(tab: BrowserTab, number: Int) -> F64 {
  transform = tab.attribute(css("#metronome-{number} .arm"), "transform") else panic("no arm")
  (_, rest) = transform.cut_text("rotate(")
  rest?.strip_suffix(")")?.to_float() else panic("the arm isn't turned")
}

// Whether board A is held. Its clamp is drawn for a finger's hold, or a key's, too.
pub fn is_held(tab: BrowserTab) -> Bool { tab.count(css("#board-a .clamp")) == 1 }

// The numbers of the metronomes that are drawn in each camp's color.
pub fn drawn_camps(tab: BrowserTab) -> List<List<Int>> {
  var camps = Map<Text, List<Int>>()
  for number in 1..=12 {
    art = css("#metronome-{number} .in-camp")
    if tab.count(art) == 0 { continue }
    camps.get_or_insert(tab.attribute(art, "color") else panic("no color"), []).push(number)
  }

  camps.values()
}

pub const own_table = "Your own table. See who falls into step."

// The title of the experiment that's lit, if there is one, and then the hint.
pub fn caption(tab: BrowserTab) -> List<Text> {
  tab.texts(css(".experiments [aria-pressed=true], .hint"))
}

// Tries one change to the table, of any kind.
pub fn edit_at_random(tab: BrowserTab) {
  numbers = tab.texts(css("#stage .serial"))
  pieces =
    numbers.map(it => "Metronome {it}") + tab.texts(css("#stage .letter")).map(it => "Board {it}")
  if pieces.is_empty() or Random.below(2) == 0 {
    button = ["Add a metronome", "Add a board", "Undo"][Random.below(3)]
    if tab.is_enabled(button) { tab.press_in(button, "enter") }
    return
  }

  index = Random.below(pieces.size)
  select(tab, pieces[index])
  match Random.below(3) {
    0 => tab.press("delete")
    1 => tab.type("Stands on", "On the table")
    _ if index < numbers.size => tab.type("Weight", "{60 + Random.below(141)}")
    else => tab.press_in(css("[aria-label=Selection] .row button"), "enter")
  }
}

pub fn is_inside(inner: BoundingBox, outer: BoundingBox) -> Bool {
  outer.x <= inner.x
    and outer.y <= inner.y
    and inner.x + inner.width <= outer.x + outer.width
    and inner.y + inner.height <= outer.y + outer.height
}

pub data Screen { width: Int, height: Int }

pub const desktop = Screen { width: 1280, height: 800 }
pub const phone = Screen { width: 390, height: 844 }

pub fn resize(tab: BrowserTab, screen: Screen) { tab.resize(screen.width, screen.height) }

// Whether all of a box is in sight.
pub fn Screen.shows(self, box: BoundingBox) -> Bool {
  is_inside(box, BoundingBox { x: 0.0, y: 0.0, width: F64(@width), height: F64(@height) })
}

pub fn table_in_address(tab: BrowserTab) -> Text? {
  web.query_pairs(tab.address()).first_where(it => it.0 == "table").map(it => it.1)
}

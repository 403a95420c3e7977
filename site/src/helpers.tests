// Ways to read the page, which the page tests share.
import test_tabs { BrowserTab, css, open_tab }
import ./rules/rig { Tick }
import ./sound/playback { Cue, Speaker }

pub data FakeSpeaker {}

pub FakeSpeaker is Speaker {
  fn wake(self) {}
  fn play(self, _tick: Tick, _cue: Cue) {}
}

// Opens the page with few frames a second, so that long waits are quick.
pub fn open_bench(address: Str = "/") -> BrowserTab {
  tab = open_tab(address)
  tab.set_frame_rate(10)
  tab
}

// The degrees by which a metronome's arm is drawn leaning to the right.
pub fn lean(tab: BrowserTab, number: Int) -> F64 {
  transform = tab.attribute(css("#metronome-{number} .arm"), "transform") else panic("no arm")
  (_, rest) = transform.cut_text("rotate(")
  rest?.strip_suffix(")")?.to_float() else panic("the arm isn't turned")
}

// The numbers of the metronomes that are drawn in each camp's color.
pub fn drawn_camps(tab: BrowserTab) -> List<List<Int>> {
  var camps = Map<Text, List<Int>>()
  for number in 1..=12 {
    art = css("#metronome-{number} .in-camp")
    if tab.count(art) == 0 { continue }
    camps.get_or_insert(tab.attribute(art, "color") else panic("no color"), []).push(number)
  }

  camps.values()
}

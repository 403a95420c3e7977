import test_tabs { BrowserTab, css, wait }
import ./helpers {
  FakeSpeaker, caption, drawn_camps, edit_at_random, lean, open_bench, own_table, phone, played,
  resize, select,
}
import ./rules/rig { Tick }

with test_tabs, Speaker = FakeSpeaker {}

test "the metronomes wait to be started, gather into one color, and scatter" {
  tab = open_bench()
  wait(2s)
  expect tab.texts(css("#stage .tempo")) == ["119", "121", "120", "122", "118"]
  expect lean(tab, 1) == 0.0
  tab.click("Start them")
  wait(3s)
  expect lean(tab, 1) != 0.0 and drawn_camps(tab).is_empty()
  wait(27s)
  expect drawn_camps(tab) == [[1, 2, 3, 4, 5]]
  tab.click("Scatter")
  wait(2s)
  expect drawn_camps(tab).is_empty()
}

test "two camps get two colors, which go when the arms are stopped" {
  tab = open_bench()
  tab.click("Two camps")
  wait(50s)
  expect drawn_camps(tab) == [[1, 3, 5], [2, 4, 6]]
  tab.click("Stop all")
  wait(10s)
  expect drawn_camps(tab).is_empty() and lean(tab, 2).abs() < 1.0
  expect tab.is_visible("Start them")
}

test "Stop all stops a slow metronome that shares its board with a quick camp" {
  tab = open_bench("/?table=[200%20200%20200%20200%20200%20200%2060]")
  tab.click("Start them")
  wait(8300ms)
  tab.click("Stop all")
  heard = played().size
  wait(5s)
  expect played().size == heard
}

test "an empty table, or a friend's, has no experiment's light or hint" {
  tab = open_bench(each("/?table=", "/?table=[90%2091]%20[150%20151]"))
  expect caption(tab) == [own_table]
}

test "a weight or a clamp keeps the hint, a removal loses it, and Undo brings it back" {
  tab = open_bench()
  tab.click("The rebel")
  select(tab, "Metronome 3")
  tab.type("Weight", "130")
  tab.press_in("Hold board A", "enter")
  expect caption(tab) == ["The rebel", Experiment.rebel.hint()]
  select(tab, "Metronome 5")
  tab.click("Remove")
  expect caption(tab) == [own_table]
  tab.click("Undo")
  expect caption(tab) == ["The rebel", Experiment.rebel.hint()]
}

test "a phone's buttons stay where they are when the hint changes" {
  tab = open_bench()
  resize(tab, phone)
  expect tab.has_text(css(".hint"), "in about half a minute")
  before = tab.bounding_boxes(css(".toolbar .row"))
  tab.tap("Add a metronome")
  expect caption(tab) == [own_table] and tab.bounding_boxes(css(".toolbar .row")) == before
}

fn piece_counts(tab: BrowserTab) -> (Int, Int) {
  (tab.count(css("#stage .serial")), tab.count(css("#stage .letter")))
}

test "an experiment has its light and its hint just while the table has as many of each piece" {
  set_time_limit(120s)
  experiment = each(Experiment.gather, Experiment.tower, Experiment.crowd)
  tab = open_bench("/?experiment={experiment.name}")
  counts = piece_counts(tab)
  for step in 0..30 {
    if step % 5 == 4 { tab.click(experiment.title) } else { edit_at_random(tab) }
    if piece_counts(tab) == counts {
      expect caption(tab) == [experiment.title, experiment.hint()]
    } else {
      expect caption(tab) == [own_table]
    }
  }
}

test "the page fits a phone and a tablet" {
  tab = open_bench("/?experiment=crowd")
  for width in [340, 390, 800] {
    tab.resize(width, 800)
    expect not tab.overflows_horizontally(css("html, .experiments"))
  }
}

test "a phone shows all seven experiments" {
  tab = open_bench()
  resize(tab, phone)
  expect tab.bounding_boxes(css(".experiments button")).count(it => phone.shows(it)) == 7
}

test "random use doesn't break the page" {
  set_time_limit(180s)
  open_bench().run_random_steps(60)
}

// Whether each of one's eight ticks before its newest was heard within 40 ms of one of the other's.
fn sounded_together(heard: [Tick], one: Int, other: Int) -> Bool {
  ticks = heard.filter(it => it.number == one)
  ticks.size > 8
    and ticks[ticks.size - 9..ticks.size - 1].all(
      tick => heard.any(it => it.number == other and (it.at - tick.at).abs() <= 40)
    )
}

test "metronomes that are drawn in one color have been heard ticking together" {
  set_time_limit(120s)
  tab = open_bench()
  tab.click("The crowd")
  var pairs = 0
  for second in 0..30 {
    if second == 15 { tab.press_in("Hold board B", "enter") }
    if second == 22 { tab.click("Scatter") }
    wait(1s)
    heard = played()
    for camp in drawn_camps(tab) {
      for one in camp {
        expect camp.all(other => sounded_together(heard, one, other))
      }

      pairs += camp.size * (camp.size - 1) / 2
    }
  }

  expect pairs > 100
}

test "holding the bridge, by the keyboard, splits one camp into two" {
  set_time_limit(120s)
  tab = open_bench()
  tab.click("The bridge")
  wait(35s)
  expect drawn_camps(tab) == [[1, 2, 3, 4, 5, 6]]
  tab.press_in("Hold board A", "enter")
  wait(12s)
  expect drawn_camps(tab) == [[1, 2, 3], [4, 5, 6]]
}

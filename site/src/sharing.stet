// Keeps the arrangement and the start in the page's address, so that they survive a reload and can
// be sent to a friend. Each table that an experiment replaces is left in the browser's history.
import browser
import router
import widgets/toasts
import ./bench { Setup }
import ./hands
import ./rules/experiments { Experiment }
import ./rules/notation
import ./rules/rig { Rig }
import ./rules/trial { Start, first_start, last_start }
import ./trials

live arrangement = notation.write(bench.settled.rig)

live table_address: Href = if @arrangement != bench.experiment.arrangement {
  "?experiment={bench.experiment.name}&table={@arrangement}"
} else {
  "?experiment={bench.experiment.name}"
}

live address: Href = if trials.start == first_start {
  @table_address
} else {
  "{@table_address}&start={trials.start}"
}

var written_address: Href? = none

// The setup that the address opens.
pub fn opening_setup() -> Setup {
  experiment = Experiment.from_name(router.query("experiment") else "") else Experiment.gather
  text = router.query("table") else experiment.arrangement
  Setup { experiment, rig: notation.read(text) else experiment.rig() }
}

pub fn opening_start() -> Start {
  trial.read_start(router.query("start") else "") else first_start
}

task report_broken_link {
  if router.query("table") is some(text) and notation.read(text) is none {
    toasts.show("That link's table couldn't be read, so here is a fresh one.", kind: :warning)
  }

  if router.query("start") is some(text) and trial.read_start(text) is none {
    toasts.show(
      "That link's start isn't a whole number from 1 to {last_start}, so it's {first_start}.",
      kind: :warning,
    )
  }
}

task follow_changes {
  loop {
    await until @written_address != @address
    update_address()

    // Browsers limit how often the address may change, and a key that repeats would pass that.
    await sleep(400ms)
  }
}

fn update_address() {
  if @written_address != @address { router.replace(@address) }
  @written_address = @address
}

// Sets up a table with an experiment's hint, as a step for Back unless it's the table that's there.
pub fn step_to(experiment: Experiment, rig: Rig, start: Start) {
  // The table is left for Back just as it's shown.
  bench.finish_change()
  update_address()
  is_new_table = @arrangement != notation.write(rig)
  bench.set_up(experiment, rig)
  trials.set_start(start)
  if is_new_table { router.step(@address) } else { update_address() }
  follow_afresh()
}

// Two steps can have the same address, so it won't do to wait for that to change.
task follow_back_and_forward {
  window.on_popstate(_ => reopen())

  // Back from another page may find this one kept just as it was left.
  window.on_pageshow(event => if event.persisted { reopen() })
  await sleep(forever)
}

fn reopen() {
  hands.cancel_all()
  bench.open(opening_setup())
  trials.set_start(opening_start())
  follow_afresh()
}

// A new table's first change doesn't have to wait behind the old table's last.
fn follow_afresh() {
  @written_address = @address
  follow_changes.restart()
}

pub action copy_link() {
  skip if running

  update_address()
  if await Clipboard.write(window.location.href) {
    toasts.show("A link to this table has been copied.", kind: :success)
  } else {
    toasts.show("This browser wouldn't copy it. The link is in the address bar.", kind: :warning)
  }
}

// Keeps the arrangement in the page's address, so that it survives a reload and can be sent to a
// friend.
import browser
import router
import widgets/toasts
import ./bench { Setup }
import ./rules/experiments { Experiment }
import ./rules/notation

live arrangement = notation.write(bench.settled.rig)

live address: Href = if @arrangement != bench.experiment.arrangement {
  "?experiment={bench.experiment.name}&table={@arrangement}"
} else {
  "?experiment={bench.experiment.name}"
}

var written_address: Href? = none

// The setup that the page was opened with.
pub fn opening_setup() -> Setup {
  experiment = Experiment.from_name(router.query("experiment") else "") else Experiment.gather
  text = router.query("table") else experiment.arrangement
  Setup { experiment, rig: notation.read(text) else experiment.rig() }
}

task report_broken_link {
  if router.query("table") is some(text) and notation.read(text) is none {
    toasts.show("That link's table couldn't be read, so here is a fresh one.", kind: :warning)
  }
}

task follow_changes {
  loop {
    await until @written_address != @address
    update_address()

    // Browsers limit how often the address may change, and a key that repeats would pass that.
    await sleep(400ms)
  }
}

fn update_address() {
  router.replace(@address)
  @written_address = @address
}

pub action copy_link() {
  skip if running

  update_address()
  if await Clipboard.write(window.location.href) {
    toasts.show("A link to this table has been copied.", kind: :success)
  } else {
    toasts.show("This browser wouldn't copy it. The link is in the address bar.", kind: :warning)
  }
}

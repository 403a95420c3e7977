import icons { Icon }
import extra/data_table
import ../rules/arrange
import ../rules/notebook { Entry }
import ../rules/pieces { Letter, Piece }
import ../rules/rig { Rig }
import ../rules/verdict { Verdict }
import ../trials
import ./touch_buttons { TrialButton }
import ./verdict_view { VerdictView }

pub view NotebookView() {
  <section class="panel notebook" aria-label="Notebook" tabindex="-1">
    <header>
      <h2>"Notebook"</h2>
      if trials.is_notebook_unsaved {
        <small class="warning" role="status">"This browser won't store it past a reload."</small>
      }
    </header>
    if trials.notebook.entries.is_empty() {
      <p class="waiting">
        "Run a trial, change one thing, and run another. Each result is kept here."
      </p>
    } else {
      <Results/>
    }
  </section>
}

view Results() {
  // The rows stay in order, since each is compared with the one below it.
  live columns = [
    data_table.column("arrangement", "Table", sortable: false, cell_class: "wrap"),
    data_table.column("start", "Start", sortable: false),
    data_table.column("result", "Result", cell_class: "wrap", has_data: false),
    data_table.actions_column("Actions"),
  ]
  live table = data_table.table(trials.notebook.entries, entry => entry.id, @columns)

  <data_table.Table table={@table} label="Results" class="results" cards={false}>
    view cell(entry, field) { <Cell entry={entry} field={field}/> }
  </data_table.Table>
}

view Cell(entry: Entry, field: Str) {
  live differences = trials.notebook.differences(entry.id)

  match field {
    "arrangement" => <Riders rig={entry.rig()} base={none} marked={@differences.pieces}/>
    "start" => {
      <span class="muted">"Start "</span>
      <Figure number={entry.start} is_marked={@differences.is_start}/>
    }
    "result" => <Result verdict={entry.verdict()}/>
    else => <div class="actions">
      <TrialButton class="ghost small" on.press={trials.run_again(entry)}>"Run again"</TrialButton>
      <button
        class="ghost small icon"
        aria-label="Delete this row"
        on.click={trials.delete(entry.id)}
      >
        <Icon name={icons.trash_2}/>
      </button>
    </div>
  }
}

// What stands on a board, or on the table, from left to right.
view Riders(rig: Rig, base: Letter?, marked: [Piece]) {
  <div class="riders">
    for i, piece in arrange.riders(rig, base) key i {
      match piece {
        :metronome(number) => if rig.metronome(number) is some(it) {
          <Figure number={it.tempo} is_marked={marked.has(piece)}/>
        }
        :board(letter) => if rig.board(letter) is some(it) {
          <div class="board" role="group" aria-label="Board">
            if marked.has(piece) {
              <mark><Lock is_clamped={it.is_clamped}/></mark>
            } else if it.is_clamped {
              <Lock is_clamped={true}/>
            }
            <Riders rig={rig} base={letter} marked={marked}/>
          </div>
        }
      }
    }
  </div>
}

view Figure(number: Int, is_marked: Bool) {
  if is_marked {
    <mark class="figure">"{number}"</mark>
  } else {
    <span class="figure">"{number}"</span>
  }
}

view Lock(is_clamped: Bool) {
  <span class="lock">
    <Icon name={if is_clamped { icons.lock } else { icons.lock_open }}/>
    <span class="sr-only">
      if is_clamped { "Clamped" } else { "Not clamped" }
    </span>
  </span>
}

view Result(verdict: Verdict) {
  <div class="result">
    <VerdictView verdict={verdict}/>
    if verdict.earned_time() is some(tenths) and trials.longest_time is some(longest) {
      <div class="bar" style.width="{(100.0 * F64(tenths) / F64(longest)).round_to(1)}%"></div>
    }
  </div>
}

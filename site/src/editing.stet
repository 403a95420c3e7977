// The changes that buttons make to what's on the table.
import ./bench
import ./hands
import ./rules/arm { Tempo }
import ./rules/arrange
import ./rules/experiments { Experiment }
import ./rules/pieces { Letter, Number, Piece }
import ./sharing
import ./trials

pub live can_add_metronome = bench.world.rig.metronomes.size < pieces.most_metronomes
pub live can_add_board = bench.world.rig.boards.size < Letter.all.size

pub fn add_metronome() {
  (base, tempo) = (base_for_new(), tempo_for_new())
  var added: Number? = none
  bench.rearrange(rig => added = arrange.add_metronome(edit rig, base, tempo))
  if added is some(number) {
    bench.select(some(:metronome(number)))
    hands.tap(:arm(number))
  }
}

// A new metronome joins the piece that's selected, or else the first board.
fn base_for_new() -> Letter? {
  match bench.selected {
    some(:metronome(number)) => bench.world.rig.metronome(number)?.place.base
    some(:board(letter)) => letter
    none => bench.world.rig.boards.first()?.letter
  }
}

// It's set like the metronome that's selected, or else like the newest.
fn tempo_for_new() -> Tempo {
  all = bench.world.rig.metronomes
  all.first_where(it => bench.selected == Piece.metronome(it.number))?.tempo
    else all.last()?.tempo
    else 120
}

pub fn add_board() {
  var added: Letter? = none
  bench.rearrange(rig => added = arrange.add_board(edit rig, none))
  if added is some(letter) { bench.select(some(:board(letter))) }
}

pub fn remove(piece: Piece) {
  hands.interrupt(() => bench.rearrange(rig => arrange.remove(edit rig, piece)))
}

pub fn stand_on(piece: Piece, base: Letter?) {
  bench.rearrange(rig => arrange.move(edit rig, piece, arrange.right_end(rig, base)))
}

pub fn stop(number: Number) {
  bench.change(rig => if edit rig.metronome(number) is some(it) { it.arm.stop() })
  bench.resume()
}

pub fn set_up(experiment: Experiment) {
  hands.cancel_all()
  sharing.step_to(experiment, experiment.rig(), trials.start)
}

pub fn undo() { hands.interrupt(() => bench.undo()) }

// The controls for the piece that's selected. Until one is, it says what can be done.
import icons { Icon }
import ../bench
import ../editing
import ../hands
import ../rules/arrange
import ../rules/board { Board }
import ../rules/pieces { Letter, Number, Piece }
import ../rules/rig { Metronome }
import ../weight_slider { WeightSlider }

pub view Inspector() {
  <section class="panel" aria-label="Selection" tabindex="-1">
    match bench.selected {
      none => <Guide/>
      some(:metronome(number)) => if bench.world.rig.metronome(number) is some(metronome) {
        <MetronomeControls key={number} metronome={metronome}/>
      }
      some(:board(letter)) => if bench.world.rig.board(letter) is some(board) {
        <BoardControls key={letter} board={board}/>
      }
    }
  </section>
}

view Guide() {
  <header><h2>"Meddle with it"</h2></header>
  <ul class="guide">
    <li>
      <Icon name={icons.pointer}/><span><b>"Tap an arm"</b>" to flick it, or pull it aside."</span>
    </li>
    <li>
      <Icon name={icons.move_vertical}/><span><b>"Slide a weight"</b>" down to speed it up."</span>
    </li>
    <li>
      <Icon name={icons.hand}/>
      <span><b>"Press a board"</b>" to hold it, and drag to roll it."</span>
    </li>
    <li>
      <Icon name={icons.layers}/>
      <span><b>"Drag a number or letter"</b>" to move or stack it."</span>
    </li>
    <li>
      <Icon name={icons.sliders_horizontal}/>
      <span><b>"Tap a number or letter"</b>" for its controls."</span>
    </li>
  </ul>
  <small class="narrow-only muted">"Turn your phone sideways for a bigger table."</small>
}

view MetronomeControls(metronome: Metronome) {
  live number = metronome.number

  <Heading piece={:metronome(@number)}/>
  <label>
    <span>"Weight " <span class="muted">"set to {metronome.tempo} a minute"</span></span>
    <WeightSlider number={@number} tempo={metronome.tempo}/>
  </label>
  <p class="report">{report(@number)}</p>
  <div class="row">
    <button on.click={hands.tap(:arm(@number))}>"Flick"</button>
    <button on.click={editing.stop(@number)}>"Stop"</button>
    <BaseChoice piece={:metronome(@number)} base={metronome.place.base}/>
  </div>
}

fn report(number: Number) -> Text {
  timing = bench.world.camps.timing
  if timing.track(number).is_empty() { return "It isn't ticking." }
  tempo = timing.tempo(number) else return "It has just started."
  "It's really ticking at {tempo.to_fixed(0)}."
}

view BoardControls(board: Board) {
  <Heading piece={:board(board.letter)}/>
  <p class="report">
    if board.is_held() {
      "It's held, so nothing passes through it."
    } else {
      "It rolls freely, and passes on the recoil of all that stands on it."
    }
  </p>
  <div class="row">
    <button on.click={hands.tap(:clamp(board.letter))}>
      if board.is_clamped { "Let it roll" } else { "Hold it still" }
    </button>
    <BaseChoice piece={:board(board.letter)} base={board.place.base}/>
  </div>
}

view Heading(piece: Piece) {
  <header>
    <h2>{piece.title()}</h2>
    <button class="ghost small" on.click={editing.remove(piece)}>
      <Icon name={icons.trash_2}/>"Remove"
    </button>
    <button class="ghost small icon" aria-label="Close" on.click={bench.select(none)}>
      <Icon name={icons.x}/>
    </button>
  </header>
}

view BaseChoice(piece: Piece, base: Letter?) {
  <select
    aria-label="Stands on"
    value={base?.name else "table"}
    on.change={editing.stand_on(piece, Letter.from_name(value))}
  >
    <option value="table">"On the table"</option>
    for letter in Letter.all {
      if arrange.can_stand(bench.world.rig, piece, letter) {
        <option value={letter.name}>"On board {letter.label}"</option>
      }
    }
  </select>
}

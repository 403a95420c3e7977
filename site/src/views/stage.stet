// The picture of the table and all that stands on it.
import ../bench
import ../hands
import ../pointers
import ../rules/handles
import ../rules/layout { Stand }
import ../rules/pieces { Number }
import ./board_art { BoardArt }
import ./metronome_art { MetronomeArt }
import ./patch_view { PatchView }
import ./scenery { Scenery }

const spark_ms = 150.0

pub view Stage() {
  live frame = bench.layout.frame
  live back_to_front = bench.layout.stands.sorted_by(it => hands.carried_by(it.piece) is not none)

  <svg
    id="stage"
    viewBox="{@frame.left} {@frame.top} {@frame.width} {@frame.height}"
    preserveAspectRatio="xMidYMax meet"
    role="group"
    aria-label="The table"
    on.pointerdown={pointers.press(event)}
    on.pointermove={pointers.move(event)}
    on.pointerup={pointers.lift(event.id)}
    on.pointercancel={pointers.cancel(event.id)}
  >
    <Scenery/>
    for stand in @back_to_front { <Standing stand={stand}/> }
    for i, landing in hands.landings key i {
      <path
        class="landing"
        d="M {landing.marker.x} {landing.marker.y} l -13 -18 h 9 v -150 h 8 v 150 h 9 Z"
      />
    }
    for patch in handles.patches(bench.layout) { <PatchView patch={patch}/> }
  </svg>
}

view Standing(stand: Stand) {
  live travel = hands.carried_by(stand.piece)
  live x = stand.foot.x + (@travel?.x else 0.0)
  live y = stand.foot.y + (@travel?.y else 0.0)

  <g class.carried={@travel is not none} transform="translate({@x.to_fixed(2)} {@y.to_fixed(2)})">
    match stand.piece {
      :metronome(number) => if bench.world.rig.metronome(number) is some(metronome) {
        <g id="metronome-{number}">
          <MetronomeArt
            metronome={metronome}
            color={bench.world.camps.color_of(number)}
            ring={ring(number)}
          />
        </g>
      }
      :board(letter) => if bench.world.rig.board(letter) is some(board) {
        slip =
          layout.rolled(bench.world.rig, letter) - layout.rolled(bench.world.rig, board.place.base)
        <g id="board-{letter.name}">
          <BoardArt board={board} width={stand.width} slip={slip} altitude={-stand.foot.y}/>
        </g>
      }
    }
  </g>
}

fn ring(number: Number) -> F64 {
  tick = bench.world.camps.timing.track(number).last() else return 0.0
  max(1.0 - F64(bench.world.now() - tick.at) / spark_ms, 0.0)
}

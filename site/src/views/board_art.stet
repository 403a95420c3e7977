// The drawing of a board on its cans. The origin is between the cans, on what they roll over.
import ../rules/board { Board }
import ../rules/layout { board_thickness, can_radius, deck_height }

// `slip` is how far the board has rolled over what's below it.
pub view BoardArt(board: Board, width: F64, slip: F64) {
  live left = -width / 2.0

  // A can travels half as far as the board that it carries.
  <Can x={@left + 62.0} travel={slip / 2.0}/>
  <Can x={-@left - 62.0} travel={slip / 2.0}/>
  <g transform="translate({@left} {-deck_height})">
    <rect class="plank" fill="url(#pine)" width={width} height={board_thickness} rx="3"/>
    <rect fill="url(#grain)" width={width} height={board_thickness} rx="3"/>
    <rect class="tag" x="8" y="3" width="30" height="18" rx="4"/>
    <text class="letter" x="23" y="17">{board.letter.label}</text>
  </g>
}

view Can(x: F64, travel: F64) {
  live turn = (travel / can_radius).to_degrees() + x

  <g transform="translate({x - travel} {-can_radius})">
    <circle class="wrapper" r={can_radius}/>
    <circle class="lid" fill="url(#tin)" r={can_radius - 3.5}/>
    <g class="tab" transform="rotate({@turn})">
      <rect x="-4" y="-3" width="8" height="14" rx="3.5"/>
      <ellipse cy="-8" rx="5.5" ry="3.5"/>
    </g>
  </g>
}

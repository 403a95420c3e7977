// The drawing of a board on its cans. The origin is between the cans, on what they roll over.
import ../rules/board { Board }
import ../rules/layout { board_thickness, can_radius, deck_height }

// `slip` is how far the board has rolled over what's below it, and `altitude` is how far that is
// above the table.
pub view BoardArt(board: Board, width: F64, slip: F64, altitude: F64) {
  live left = -width / 2.0

  // A can travels half as far as the board that it carries.
  <Can x={@left + 62.0} travel={slip / 2.0}/>
  <Can x={-@left - 62.0} travel={slip / 2.0}/>
  <g transform="translate({@left} {-deck_height})">
    <rect class="plank" fill="url(#pine)" width={width} height={board_thickness} rx="3"/>
    <rect fill="url(#grain)" width={width} height={board_thickness} rx="3"/>
    <rect class="tag" x="8" y="3" width="30" height="18" rx="4"/>
    <text class="letter" x="23" y="17">{board.letter.label}</text>
  </g>
  <g class="hold" class.on={board.is_clamped} transform="translate(0 {-can_radius})">
    <rect x="-42" y="-14" width="84" height="28" rx="14"/>
    <text y="5.5">
      if board.is_clamped { "Let go" } else { "Hold" }
    </text>
  </g>
  if board.is_held() and not board.place.is_lifted {
    <Clamp x={-@left} drop={altitude + deck_height}/>
  }
}

// A clamp grips the board's end, from a post that stands on the table, clear of any lower boards.
view Clamp(x: F64, drop: F64) {
  <g class="clamp" transform="translate({x} {-deck_height})">
    <path class="post" d="M 9 12 V {drop - 3.0} m -14 0 h 28"/>
    <path class="screw" d="M -14 -2 V -24 m -9 0 h 18 M -20 -2 h 12"/>
    <path class="jaw" d="M -18 -12 H 3 q 6 0 6 6 V 22 q 0 6 -6 6 H -18"/>
  </g>
}

view Can(x: F64, travel: F64) {
  live turn = (travel / can_radius).to_degrees() + x

  <g transform="translate({x - travel} {-can_radius})">
    <circle class="wrapper" r={can_radius}/>
    <circle class="lid" fill="url(#tin)" r={can_radius - 3.5}/>
    <g class="tab" transform="rotate({@turn})">
      <rect x="-4" y="-3" width="8" height="14" rx="3.5"/>
      <ellipse cy="-8" rx="5.5" ry="3.5"/>
    </g>
  </g>
}

// The drawing of a metronome, which stands on the origin.
import ../rules/camps { Color, plain_paint }
import ../rules/layout { lean_scale, pivot_height, weight_height }
import ../rules/rig { Metronome }

// `ring` is 1 at the moment of a tick, and fades to 0.
pub view MetronomeArt(metronome: Metronome, color: Color?, ring: F64) {
  live lean = (metronome.arm.angle * lean_scale).to_degrees().to_fixed(2)

  <g class="art" class.in-camp={color is not none} color={color?.paint else plain_paint}>
    <radialGradient id="glow-{metronome.number}">
      <stop offset="0.25" stop-color="currentColor"/>
      <stop offset="1" stop-color="currentColor" stop-opacity="0"/>
    </radialGradient>
    <ellipse class="glow" fill="url(#glow-{metronome.number})" cy="-104" rx="78" ry="112"/>
    <path class="feet" d="M -42 -5 h 14 l -2 5 h -10 Z M 28 -5 h 14 l -2 5 h -10 Z"/>
    <path class="case" fill="url(#walnut)" d="M -49 -5 L -19 -164 L 0 -176 L 19 -164 L 49 -5 Z"/>
    <path class="face" d="M -32 -48 L -12 -158 H 12 L 32 -48 Z"/>
    <path class="slot" d="M 0 -52 V -153"/>
    <path class="scale" d="M 0 -62 V -150"/>
    <g class="arm" transform="translate(0 {-pivot_height}) rotate({@lean})">
      <path class="rod-shadow" d="M 2 0 V -153"/>
      <path class="rod" d="M 0 0 V -154"/>
      <g class="weight" transform="translate(0 {-weight_height(metronome.tempo)})">
        <path fill="url(#brass)" d="M -12 -10 H 12 L 8 10 H -8 Z"/>
        <circle r="2"/>
      </g>
      <path class="spark" opacity={ring} d="M 0 -162 v -11 M -7 -159 l -7 -8 M 7 -159 l 7 -8"/>
    </g>
    <path class="case" fill="url(#walnut)" d="M -51 -5 L -42 -48 H 42 L 51 -5 Z"/>
    <circle fill="url(#brass)" cx="-22" cy="-26" r="13"/>
    <text class="serial" x="-22" y="-21">"{metronome.number}"</text>
    <text class="tempo" x="16" y="-20">"{metronome.tempo}"</text>
  </g>
}

// The table, and the materials that the pieces are made of.

pub view Scenery() {
  <defs>
    <linearGradient id="walnut">
      <stop offset="0" stop-color="#8d5230"/>
      <stop offset="0.45" stop-color="#6c3a20"/>
      <stop offset="1" stop-color="#462312"/>
    </linearGradient>
    <linearGradient id="brass" y2="1">
      <stop offset="0" stop-color="#fbe7a6"/>
      <stop offset="1" stop-color="#b9882e"/>
    </linearGradient>
    <linearGradient id="tin" y2="1">
      <stop offset="0" stop-color="#e3e8eb"/>
      <stop offset="1" stop-color="#8e9aa3"/>
    </linearGradient>
    <linearGradient id="pine" x2="0" y2="1">
      <stop offset="0" stop-color="#ecc78c"/>
      <stop offset="1" stop-color="#c4935a"/>
    </linearGradient>
    <linearGradient id="oak" x2="0" y2="1">
      <stop offset="0" stop-color="#7a5233"/>
      <stop offset="0.1" stop-color="#4b2f1b"/>
      <stop offset="1" stop-color="#2a190e"/>
    </linearGradient>
    <pattern id="grain" width="340" height="24" patternUnits="userSpaceOnUse">
      <path
        fill="none"
        stroke="#5c33102e"
        d="M 0 6 q 85 -4 170 0 t 170 0 M 0 13 q 60 5 140 0 t 200 0 M 0 19 q 110 -3 210 0 t 130 0"
      />
    </pattern>
  </defs>

  // The table runs past the picture's frame, to the edges of the window.
  <rect fill="url(#oak)" x="-6000" width="12000" height="40"/>
}

// The desktop, and the things that stand on it. They're only there to be looked at.

pub view Clutter() {
  <div class="desktop" aria-hidden="true">
    <svg viewBox="0 0 800 170">
      <g transform="translate(20 160)"><Trays/></g>
      <g transform="translate(270 160)"><Stapler/></g>
      <g transform="translate(500 160)"><Mug/></g>
      <g transform="translate(720 160)"><Fern/></g>
    </svg>
  </div>
}

view Trays() {
  <ellipse class="shade" cx="85" rx="98" ry="6"/>
  <path class="post" d="M14 -20 v-34 M156 -20 v-34"/>
  for sheet in 0..7 {
    <rect class="sheet" x={10 + sheet * 5 % 9} y={-70 - sheet * 4} width="144" height="3.5"/>
  }
  <rect class="sheet" x="12" y="-24" width="144" height="3.5"/>
  for (y, label) in [(-66, "IN"), (-20, "OUT")] key y {
    <path class="tray" d="M0 {y} h170 l-6 20 h-158z"/>
    <rect class="sheet" x="66" y={y + 4} width="38" height="12"/>
    <text x="85" y={y + 14}>{label}</text>
  }
}

view Stapler() {
  <ellipse class="shade" cx="55" rx="64" ry="4"/>
  <path class="steel" d="M12 -30 l88 10 v14 h-12 v-8 l-76 -7z"/>
  <rect class="tray" y="-8" width="112" height="8" rx="4"/>
  <path class="red" d="M6 -29 q-2 -15 14 -14 l80 13 q10 2 8 16z"/>
}

view Mug() {
  <ellipse class="shade" cx="30" rx="42" ry="5"/>
  <path class="steam" d="M18 -72 q-8 -10 0 -20 t0 -20 M38 -72 q-8 -10 0 -20 t0 -20"/>
  <path class="handle" d="M54 -50 c26 -4 26 36 0 34"/>
  <path class="sheet" d="M0 -64 h56 v54 q0 10 -10 10 h-36 q-10 0 -10 -10z"/>
  for i, word in ["Most", "Useful", "Grunt"] key i {
    <text class="motto" x="9" y={-43 + i * 14}>
      <tspan class="red">{word[..1]}</tspan>{word[1..]}
    </text>
  }
}

view Fern() {
  <ellipse class="shade" rx="38" ry="5"/>
  for angle in [-62, 58, -36, 32, -12, 10] {
    <g transform="translate(0 -44) rotate({angle})" class="frond">
      for leaf in 0..8 {
        reach = 17 - leaf * 2
        <path d="M{-reach} {-30 - leaf * 10} L0 {-22 - leaf * 10} L{reach} {-30 - leaf * 10}"/>
      }
      <path class="stem" d="M0 0 v-104"/>
    </g>
  }
  <path class="pot" d="M-28 -40 h56 l-8 40 h-40z"/>
  <rect class="pot rim" x="-32" y="-50" width="64" height="13" rx="2"/>
}

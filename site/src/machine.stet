// The body of a fax machine on its shelf, in the units of fax.stet's drawing.
import ./office { Delivery }

// The paper comes out at this height.
pub const slot_y = 104

const panel_width = 296

pub view MachineBody(delivery: Delivery, width: Int, reading: Str) {
  <g class="machine" class.ready={reading == delivery.secret}>
    <rect class="shelf" x="0" y="112" width={width} height="12" rx="2"/>
    <rect class="shelf-edge" x="0" y="121" width={width} height="4" rx="2"/>
    <Handset/>
    <rect class="lid" x={width - 190} y="12" width="150" height="20" rx="5"/>
    <rect class="base" x="10" y="80" width={width - 20} height="33" rx="7"/>
    <path
      class="case"
      d="M26 24 H{width - 26} q8 0 10 9 l8 52 q1 8 -8 8 H16 q-9 0 -8 -8 l8 -52 q2 -9 10 -9z"
    />
    <path class="shine" d="M28 27 H{width - 28}"/>
    <rect class="slot" x="18" y={slot_y - 6} width={width - 36} height="8" rx="4"/>
    <g transform="translate({(width - panel_width) / 2} 0)">
      <Display wanted={delivery.secret} reading={reading}/>
      <Keypad/>
      <circle class="lamp" cx="284" cy="44" r="6"/>
      <text class="model" x="0" y="87">{delivery.to.machine}</text>
    </g>
    <rect class="name-tape" x={width - 196} y="8" width="162" height="20" rx="2"/>
    <text class="name" x={width - 115} y="22.5">
      "{delivery.to.first_name} · {delivery.to.department}"
    </text>
  </g>
}

view Handset() {
  <path class="cord" d="M36 18 c-16 -4 -26 6 -24 20 s-10 18 -6 32 s2 20 6 26"/>
  <path
    class="handset"
    d="M32 26 v-8 q0 -15 22 -16 h76 q22 1 22 16 v8 h-32 v-7 q0 -4 -5 -4 h-46 q-5 0 -5 4 v7z"
  />
}

view Display(wanted: Str, reading: Str) {
  <rect class="display" x="0" y="34" width="190" height="42" rx="4"/>
  <text class="caption" x="9" y="51">"SECRET"</text>
  <text class="caption" x="9" y="68">"MARGIN"</text>
  <text class="letters wanted" x="56" y="52">{wanted}</text>
  <text class="letters reading" x="56" y="69">{reading}</text>
}

view Keypad() {
  for row in 0..4 {
    for column in 0..3 {
      <rect class="key" x={204 + column * 21} y={35 + row * 12} width="17" height="8" rx="2"/>
    }
  }
  <rect class="key start" x="273" y="61" width="22" height="18" rx="4"/>
}

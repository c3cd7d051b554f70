.shelf { fill: #b98a55; }
.shelf-edge { fill: #83592f; }
.case { fill: #e6dcc3; }
.lid { fill: #c9bd9f; }
.base { fill: #b3a688; }
.slot { fill: #2b2620; }
.shine { stroke: #fbf6e8; stroke-width: 2; stroke-linecap: round; }
.handset { fill: #d3c7a9; }
.cord { fill: none; stroke: #d3c7a9; stroke-width: 5; stroke-dasharray: 2 1.5; }
.key { fill: #a2967a; }
.key.start { fill: #5f9468; }
.name-tape { fill: #b5352b; }

.name {
  fill: white;
  font: 700 11px var(--font-sans);
  letter-spacing: 1px;
  text-anchor: middle;
  text-transform: uppercase;
}

.model { fill: #6d6249; font: italic 700 9px var(--font-sans); letter-spacing: 0.5px; }

.display { fill: #b4bf94; stroke: #57553f; stroke-width: 2; transition: fill 0.4s; }
.caption { fill: #414b2d; font: 700 9px var(--font-sans); }
.letters { fill: #1d2611; font: 700 16px var(--font-type); letter-spacing: 2px; }
.lamp { fill: #e08a2b; stroke: #8f8468; stroke-width: 2; transition: fill 0.4s; }

.ready .display { fill: #b9f09a; }
.ready .lamp { fill: #3fe06a; filter: drop-shadow(0 0 5px #3fe06a); }

.desktop {
  position: absolute;
  z-index: -1;
  inset: auto 0 0;
  height: 64px;
  background: linear-gradient(#a87a47, #c79862 44px, #83592f 44px, #6d4824);
  box-shadow: 0 -6px 14px rgb(0 0 0 / 0.25);
}

svg { position: absolute; right: 3vw; bottom: 30px; width: min(62vw, 1000px); overflow: visible; }
text { fill: var(--ink); font: 700 10px var(--font-type); text-anchor: middle; }
.motto { font-size: 11px; text-anchor: start; }

.shade { fill: rgb(0 0 0 / 0.2); }
.sheet { fill: #f1ead6; }
.tray { fill: #2b2a2c; }
.post { stroke: #9aa5a3; stroke-width: 4; }
.steel { fill: #b9c0c0; }
.red { fill: var(--red); }
.handle { fill: none; stroke: #ddd4ba; stroke-width: 7; }
.steam { fill: none; stroke: rgb(255 255 255 / 0.25); stroke-width: 4; stroke-linecap: round; }

.frond {
  fill: none;
  stroke: #69ad62;
  stroke-width: 5;
  stroke-linecap: round;
  stroke-linejoin: round;
}

.frond:nth-child(-n + 5) { stroke: #4d9255; }
.stem { stroke-width: 2; }
.pot { fill: #b4593a; }
.rim { fill: #c96b49; }

@media (max-width: 860px) {
  .desktop { display: none; }
}

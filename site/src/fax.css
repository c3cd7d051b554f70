.fax {
  display: block;
  flex: var(--drawing-width) 1 0;
  min-width: 0;
  max-width: calc(var(--drawing-width) * 1.4px);
  overflow: visible;
  user-select: none;
}

.shading { position: absolute; width: 0; height: 0; }

.feed { animation: feed 1.3s steps(22) both; }
.sheet { transition: translate 0.35s ease-out; }
.paper { fill: var(--paper); }
.shadow { fill: rgb(0 0 0 / 0.22); }
.roll-end { fill: #7d7358; }
.spiral { fill: none; stroke: #f6f1e2; stroke-width: 1.5; stroke-linecap: round; }

.heading { fill: #6a6454; font: 700 11px var(--font-type); text-transform: uppercase; }
.heading.width { text-anchor: end; }
.tick { stroke: #b0a891; }

.highlight { fill: #f6d5cb; transition: fill 0.3s; }

.ring {
  fill: transparent;
  stroke: var(--red);
  stroke-width: 1.5;
  transition: fill 0.3s;
  stroke-dasharray: 3 2;
}

.wanted { fill: var(--red); font: 700 13px var(--font-sans); text-anchor: middle; }
.free { fill: #9b937c; }
.edge { stroke: #c2baa2; stroke-dasharray: 5 4; }

.safe .highlight { fill: #b6f09c; }
.safe .ring { fill: var(--green); stroke: var(--green); stroke-dasharray: none; }
.safe .wanted { fill: white; }

.sign { fill: var(--amber); stroke: var(--ink); stroke-width: 1.5; stroke-linejoin: round; }
.dead-end .highlight { fill: var(--amber); }
.dead-end .wanted { fill: var(--ink); }

.word { transition: translate 0.35s ease-in-out; animation: appear 0.35s; }
.word text { fill: var(--ink); font: 700 16.66px var(--font-type); }

.marker { fill: transparent; }
.caret { fill: none; stroke: #2b55b8; stroke-width: 1.5; stroke-linejoin: round; }

.open { cursor: pointer; }
.open .underline { stroke: #a9b6d6; }
.word.pink :is(.underline, .caret) { stroke: #f0679b; stroke-width: 2.5; }
.open:hover .marker { fill: rgb(255 214 51 / 0.25); }
.open.selected .marker { fill: rgb(255 214 51 / 0.55); }

@keyframes feed { from { translate: 0 -340px; } }
@keyframes appear { from { opacity: 0; } }

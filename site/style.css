@import "stet/look";

@palette { color: #1f7a45; gray: warm }

:root {
  --font-type: "Courier Prime", "Courier New", "Liberation Mono", Courier, monospace;
  --font-sans: "Helvetica Neue", Helvetica, Arial, "Liberation Sans", sans-serif;
  --font-book: Georgia, "Liberation Serif", serif;
  --radius: 6px;

  --wall: #2d5b61;
  --paper: #fbf8ee;
  --ink: #27241f;
  --plastic: #e6dcc3;
  --red: #b5352b;
  --green: #1f7a45;
  --amber: #ffb22e;
  --marker: #ffe168;
  --torn-edge:
    conic-gradient(from -45deg at bottom, transparent, black 1deg 89deg, transparent 90deg)
    50% / 12px 100%;
}

/* Otherwise a phrase that's being tried could bring in the scrollbar, and shift the book. */
html { overflow-y: scroll; }

/* The wall is a cubicle's woven cloth, under a strip light. */
body {
  min-height: 100dvh;
  background:
    radial-gradient(ellipse at 65% 15%, rgb(255 255 230 / 0.14), transparent 65%),
    repeating-linear-gradient(0deg, rgb(0 0 0 / 0.06) 0 1px, transparent 1px 4px),
    repeating-linear-gradient(90deg, rgb(255 255 255 / 0.035) 0 1px, transparent 1px 4px),
    var(--wall);
}

dialog { background: var(--paper); }
dialog h2 { font: 700 22px var(--font-type); }
dialog li + li { margin-top: 6px; }

/* Notices and toasts keep clear of the phrase book, where they could cover a hint. */
@media (max-width: 1100px) {
  #notices { left: 360px; }
}

@media (max-width: 860px) {
  #notices { inset: 1rem 1rem auto; }
  .toasts { --toasts-inset: 1rem 1rem auto auto; }
}

@keyframes print { from { clip-path: inset(0 0 100% 0); } to { clip-path: inset(0); } }

@media (prefers-reduced-motion: reduce) {
  *, ::before, ::after { animation: none !important; transition: none !important; }
}

.office {
  position: relative;
  isolation: isolate;
  display: flex;
  flex-direction: column;
  min-height: 100dvh;
  background: none;
}

.help { width: 640px; padding-bottom: 0; }
h3 { font: 700 17px var(--font-type); }

/* The button has the focus, so a small screen would otherwise open scrolled down to it. */
footer {
  position: sticky;
  bottom: 0;
  padding-block: 12px;
  border-top: 1px solid #c2baa2;
  background: var(--paper);
}

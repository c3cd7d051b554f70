.book {
  position: relative;
  padding: 8px 16px 8px 36px;
  border-radius: 4px 10px 10px 4px;
  color: var(--ink);
  background: #fffdf6;
  box-shadow: 2px 2px #e2dac4, 4px 4px #cdc3a8, 7px 7px #7b2c27, 8px 12px 18px rgb(0 0 0 / 0.3);
}

/* The spiral binding. */
.book::before {
  content: "";
  position: absolute;
  inset: 10px auto 10px -8px;
  width: 28px;
  background:
    linear-gradient(transparent 8px, #e8e8e8 8px, #777 12px, transparent 12px) 0 0 / 21px 22px repeat-y,
    radial-gradient(circle at 20px 10px, #33403f 4px, transparent 4.5px) 0 0 / 28px 22px repeat-y;
}

header { display: flex; align-items: center; margin-bottom: 4px; }
h2 { flex: 1; margin: 0; color: #7b2c27; font: italic 700 19px var(--font-book); }
input { width: 100%; font: 700 16px var(--font-type); }
input::placeholder { font-weight: 400; font-size: 14px; }
ul { min-height: 192px; margin: 6px 0 0; padding: 0; list-style: none; }

li {
  display: flex;
  align-items: center;
  gap: 8px;
  height: 32px;
  margin: 0;
  padding: 0 8px;
  border-bottom: 1px solid #d5deee;
  cursor: pointer;
}

li[aria-selected="true"] { background: var(--marker); }
li.proposed { outline: 2px solid #2b55b8; outline-offset: -2px; border-radius: 4px; }
li.unmatched { opacity: 0.45; }

/* The arrow keys scroll to their phrase, which mustn't happen under the pointer. A browser doesn't
   scroll to something that already spans the window. */
.book:hover li.proposed { scroll-margin-block: 300vh; }

.phrase { flex: 1; font: 700 15px var(--font-type); white-space: pre; }
.phrase i { font-weight: 400; }
mark { padding: 1px 0; border-radius: 3px; color: #3a0b1c; background: #ff9ec0; }
.growth { color: #5c5648; font-size: 13px; font-variant-numeric: tabular-nums; }

/* Scrolling to it shows its whole row. */
.hint {
  color: #2b55b8;
  font: italic 700 14px var(--font-book);
  white-space: nowrap;
  scroll-margin-block: 9px;
}

/* It goes when the next phrase is tried, so the book's height can't depend on it. */
.refusal {
  height: 26px;
  margin: 0;
  align-content: center;
  color: var(--red);
  font-size: 13px;
  line-height: 14px;
  overflow-wrap: anywhere;
}

@media (max-width: 860px) {
  .book {
    padding: 8px 10px 7px;
    border-top: 5px solid #7b2c27;
    border-radius: 0;
    box-shadow: 0 2px #fffdf6, 0 -4px 14px rgb(0 0 0 / 0.35);
  }

  .book::before { display: none; }
  header { position: absolute; right: 8px; }
  h2 { display: none; }
  form { margin-right: 84px; }

  ul {
    display: grid;
    grid-template: repeat(3, minmax(40px, auto)) / 1fr 1fr;
    column-gap: 6px;
    min-height: 0;
  }

  li { gap: 0 4px; height: auto; padding: 0 4px; }
  li:has(.hint) { flex-wrap: wrap; align-content: center; }
  .phrase { font-size: 13px; line-height: 1.1; white-space: normal; }
  .growth, .hint { font-size: 11px; }

  .refusal { position: absolute; inset: auto 0 calc(100% + 5px); height: auto; background: #fffdf6; }
  .refusal:not(:empty) { padding: 6px 10px; }
}

.desk {
  --top-padding: 20px;
  --bottom-padding: 44px;
  display: grid;
  flex: 1;
  grid-template-columns: clamp(320px, 29vw, 460px) minmax(0, 1fr);
  gap: 28px;
  width: 100%;
  max-width: 1680px;
  margin: 0 auto;
  padding: var(--top-padding) 24px var(--bottom-padding);
}

/* A phrase that's being tried changes the page's length, and that mustn't move the book. So this
   column scrolls until its foot is in view, and sticks just where the page's end would leave it.
   The screen takes up the slack, until the column is at its tallest. */
.writing {
  /* This is what masthead.css comes to, when the masthead fits in one row. */
  --masthead-height: 56px;
  --room: calc(100dvh - var(--masthead-height) - var(--top-padding) - var(--bottom-padding));
  --tallest: 900px;
  position: sticky;

  /* That's the middle of the 2px by which the rail reaches into the padding. */
  bottom: calc(var(--bottom-padding) - 1px);
  display: flex;
  flex-direction: column;
  gap: 16px;
  min-height: var(--room);
  padding-bottom: max(0px, var(--room) - var(--tallest));
}

/* It reaches a pixel past that spot on each side, since scrolling is rounded to whole pixels. */
.rail { display: flex; flex-direction: column; margin-bottom: -2px; }
.rail::before { content: ""; flex: 1 0 2px; }

.sending { display: flex; flex-direction: column; gap: 20px; }

.alert { align-self: center; margin: 0 14px; }

.briefing {
  display: flex;
  flex-wrap: wrap;
  justify-content: center;
  align-items: center;
  gap: 16px 28px;
}

.machines { display: flex; justify-content: center; align-items: start; gap: 12px; }

/* Two sheets go one above the other, and only fit if their machines are cut down to the slots. */
@media (max-width: 1100px) {
  .pair {
    display: block;
    container-type: inline-size;
    align-self: center;
    width: min(100%, 500px);
  }

  /* In the drawing's units, the widest machine is 544 across, and a case is 92 high. */
  .pair > :global(.fax) {
    --unit: calc(100cqw / 544);
    width: calc(var(--drawing-width) * var(--unit));
    margin: calc(-92 * var(--unit)) auto 0;
    clip-path: inset(calc(92 * var(--unit)) 0 0);
  }
}

/* On a phone everything is in one column, and the book stays at the bottom of the window. */
@media (max-width: 860px) {
  .desk { display: flex; flex-direction: column; gap: 12px; padding: 16px 0 0; }
  .rail, .writing, .sending, .briefing { display: contents; }
  .rail::before { display: none; }
  .briefing > :global(.note) { order: 1; flex: none; align-self: center; margin-inline: 14px; }
  .machines { order: 2; }
  .briefing > :global(.controls) { order: 3; margin-inline: 8px; }
  .writing > :global(.terminal) { order: 4; margin-inline: 8px; }

  /* It's a pixel above the page's end, for the same reason as the rail's. */
  .writing > :global(.book) { order: 5; position: sticky; bottom: 1px; z-index: 1; margin-top: auto; }
}

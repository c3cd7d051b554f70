.desk {
  display: grid;
  flex: 1;
  grid-template-columns: clamp(320px, 29vw, 460px) minmax(0, 1fr);
  gap: 28px;
  width: 100%;
  max-width: 1680px;
  margin: 0 auto;
  padding: 20px 24px 44px;
}

/* The screen takes up the slack, so the book stays put when the memo gains a line. */
.writing {
  position: sticky;
  top: 12px;
  display: flex;
  flex-direction: column;
  align-self: start;
  gap: 16px;
  min-height: min(100dvh - 120px, 900px);
}

.sending { display: flex; flex-direction: column; gap: 20px; }

.alert { align-self: center; margin: 0 14px; }

.briefing {
  display: flex;
  flex-wrap: wrap;
  justify-content: center;
  align-items: center;
  gap: 16px 28px;
}

.machines { display: flex; justify-content: center; align-items: start; gap: 12px; }

/* Two sheets go one above the other, and only fit if their machines are cut down to the slots. */
@media (max-width: 1100px) {
  .pair {
    display: block;
    container-type: inline-size;
    align-self: center;
    width: min(100%, 500px);
  }

  /* In the drawing's units, the widest machine is 544 across, and a case is 92 high. */
  .pair > :global(.fax) {
    --unit: calc(100cqw / 544);
    width: calc(var(--drawing-width) * var(--unit));
    margin: calc(-92 * var(--unit)) auto 0;
    clip-path: inset(calc(92 * var(--unit)) 0 0);
  }
}

/* On a phone everything is in one column, and the book stays at the bottom of the window. */
@media (max-width: 860px) {
  .desk { display: flex; flex-direction: column; gap: 12px; padding: 16px 0 0; }
  .writing, .sending, .briefing { display: contents; }
  .briefing > :global(.note) { order: 1; flex: none; align-self: center; margin-inline: 14px; }
  .machines { order: 2; }
  .briefing > :global(.controls) { order: 3; margin-inline: 8px; }
  .writing > :global(.terminal) { order: 4; margin-inline: 8px; }
  .writing > :global(.book) { order: 5; position: sticky; bottom: 0; z-index: 1; }
}

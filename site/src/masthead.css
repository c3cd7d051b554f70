/* If its height changes, so must --masthead-height in desk.css. */
.masthead {
  display: flex;
  flex-wrap: wrap;
  align-items: center;
  justify-content: space-between;
  gap: 8px 16px;
  padding: 8px 24px;
  color: #f3ecd9;
  background: #1b2f33;
  border-bottom: 4px solid #9aa5a3;
  box-shadow: 0 4px 10px rgb(0 0 0 / 0.3);
}

h1 {
  margin: 0;
  color: inherit;
  font: 700 20px var(--font-type);
  letter-spacing: -1px;
  white-space: nowrap;
}

h1 span { padding: 2px; color: var(--ink); background: #b6f09c; }

nav { display: flex; align-items: center; gap: 8px; min-width: 0; }
select { width: auto; flex: none; color: #3b3208; background-color: #ecd9a6; border: 0; }

.time-card { display: flex; border-radius: 4px; background: #ecd9a6; overflow: hidden; }

.round {
  display: grid;
  justify-items: center;
  gap: 0;
  min-width: 0;
  padding: 4px 6px 2px;
  border-radius: 0;
  color: #3b3208;
  cursor: pointer;
}

.round:nth-child(odd):not(:first-child) { border-left: 1px solid #b39b5c; }
.round:hover { background: #f7e9c1; }
.round:focus-visible { outline: 2px solid #2b55b8; outline-offset: -2px; }
.round[aria-current] { color: white; background: var(--red); }
.day { font-size: 11px; font-weight: 700; line-height: 14px; white-space: nowrap; }
.stars { font-size: 12px; line-height: 16px; white-space: nowrap; }
.stars b { color: #96600a; }
.round[aria-current] b { color: var(--marker); }

.extras { display: flex; gap: 2px; }
.extras :global(button) { color: inherit; white-space: nowrap; }
.extras :global(button:hover), .extras :global([aria-pressed="true"]) { background: #2a4449; }

@media (max-width: 1240px) {
  .extras :global(span) { display: none; }
}

@media (max-width: 1060px) {
  .masthead { gap: 6px 4px; padding-inline: 8px; }
  h1 { font-size: 17px; }
  nav { order: 1; flex: 1 0 100%; gap: 4px; }
  .time-card { flex: 1; }
  .round { flex: 1; padding-inline: 0; }
}

@media (max-width: 620px) {
  select { padding-inline: 6px; font-size: 13px; background-image: none; }

  .day {
    width: min-content;
    font-size: 10px;
    line-height: 11px;
    white-space: normal;
    text-align: center;
  }

  .stars { font-size: 8px; line-height: 12px; }
}

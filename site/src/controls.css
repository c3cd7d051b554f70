.note {
  position: relative;
  flex: 1 1 260px;
  max-width: 440px;
  padding: 14px 18px;
  color: #3b3208;
  background: linear-gradient(170deg, #fff2a0, #ffe168);
  box-shadow: 0 8px 12px -4px rgb(0 0 0 / 0.45);
  rotate: -1deg;
}

/* The pin. */
.note::before {
  content: "";
  position: absolute;
  top: -6px;
  left: 50%;
  width: 16px;
  height: 16px;
  border-radius: 50%;
  background: radial-gradient(circle at 35% 30%, #ff9488, var(--red) 60%);
  box-shadow: 1px 3px 3px rgb(0 0 0 / 0.4);
}

.note h2 {
  margin: 0 0 4px;
  font-size: 12px;
  font-weight: 700;
  letter-spacing: 1px;
  text-transform: uppercase;
}

.note p { margin: 0; font: italic 17px / 1.3 var(--font-book); }
.note button { color: #1d3f94; font-weight: 700; }

.controls {
  display: grid;
  grid-template-columns: 1fr auto;
  gap: 10px 12px;
  padding: 12px 14px 16px;
  border-radius: 12px;
  background: linear-gradient(#efe6cf, #d5c9ab);
  box-shadow: inset 0 2px #fbf6e8, inset 0 -4px #b3a688, 0 8px 18px rgb(0 0 0 / 0.3);
}

.score {
  display: flex;
  justify-content: space-between;
  gap: 16px;
  margin: 0;
  padding: 5px 12px;
  border: 2px solid #57553f;
  border-radius: 5px;
  color: #1d2611;
  background: #b4bf94;
  font: 700 16px var(--font-type);
}

.buttons { display: flex; gap: 6px; }

.buttons button {
  flex: auto;
  padding-inline: 10px;
  border-color: #a2967a;
  box-shadow: 0 2px #a2967a;
  white-space: nowrap;
}

.send {
  grid-area: 1 / 2 / 3;
  flex-direction: column;
  height: auto;
  padding-inline: 12px;
  border-color: #7d9580;
  background: #d3e0cb;
  box-shadow: 0 3px #7d9580;
  font-weight: 700;
}

.send.ready {
  border-color: #12512c;
  color: white;
  background: var(--green);
  box-shadow: 0 3px #12512c, 0 0 14px #3fe06a;
  animation: beckon 1.2s infinite;
}

.proofreader {
  display: grid;
  grid-column: 1 / -1;
  grid-template-columns: auto 1fr;
  align-items: center;
  column-gap: 12px;
}

/* The same embossed tape as on the machines. */
.proofreader label {
  margin: 0;
  padding: 3px 12px;
  border-radius: 2px;
  color: white;
  background: var(--red);
  font: 700 12px / 18px var(--font-sans);
  letter-spacing: 1px;
  text-transform: uppercase;
  rotate: -1.5deg;
}

.proofreader select {
  border: 2px solid #57553f;
  border-radius: 5px;
  color: #1d2611;
  background-color: #b4bf94;
  font: 700 16px var(--font-type);
}

.proofreader p {
  grid-column: 1 / -1;
  margin: 0;
  color: var(--ink);
  font: italic 15px / 20px var(--font-book);
  text-align: center;
  translate: 0 5px;
}

@keyframes beckon { 50% { scale: 1.06; } }

@media (max-width: 420px) {
  .buttons :global(svg) { display: none; }
}

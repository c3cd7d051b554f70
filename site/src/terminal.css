.terminal {
  display: grid;
  flex: 1;
  padding: 12px 12px 14px;
  border-radius: 16px;
  background: linear-gradient(#efe6cf, #d5c9ab);
  box-shadow: inset 0 2px #fbf6e8, inset 0 -4px #b3a688, 0 8px 18px rgb(0 0 0 / 0.3);
}

.screen {
  display: flex;
  flex-direction: column;
  padding: 10px 14px 12px;
  border-radius: 12px;
  color: #b9c6ee;
  background:
    repeating-linear-gradient(rgb(0 0 0 / 0.12) 0 1px, transparent 1px 3px),
    radial-gradient(#1a2f96, #0d1754);
  box-shadow: inset 0 0 18px #050a2a, 0 0 0 3px #8f8468;
  font: 700 clamp(15px, 1.9vh, 19px) / 2.05 var(--font-type);
}

header { display: flex; justify-content: space-between; font-size: 11px; line-height: 20px; }
.text { flex: 1; margin: 6px 0 8px; }
footer { padding-top: 6px; border-top: 3px double #5568c4; color: #ff9ec0; }
footer p { margin: 0; font-size: 13px; line-height: 18px; }

.place {
  position: relative;
  display: inline;
  min-height: 0;
  padding: 0 2px;
  border-radius: 2px;
  color: white;
  background: rgb(255 255 255 / 0.14);
  font: inherit;
  line-height: 1.35;
  cursor: pointer;
}

.place:hover { background: rgb(255 255 255 / 0.3); }
.place:focus-visible { outline: 2px solid white; }
.place.changed { color: #8cf5ff; text-decoration: underline; text-underline-offset: 3px; }
.place[aria-current] { color: #0d1754; background: var(--marker); }

.fixed { position: relative; padding-block: 1px; }

.tag::after {
  content: attr(data-letters);
  position: absolute;
  top: -10px;
  right: -5px;
  min-width: 14px;
  padding: 0 3px;
  border-radius: 7px;
  color: #3a0b1c;
  background: #ff9ec0;
  font: 700 10px / 14px var(--font-sans);
  text-align: center;
}

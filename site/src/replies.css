.replies {
  width: min(520px, 100vw - 24px);
  color: var(--ink);
  background: var(--plastic);
  overflow-x: hidden;
}

header {
  display: flex;
  justify-content: space-between;
  align-items: center;
  gap: 12px;
  margin-bottom: 18px;
}

h2 { margin: 0; font: 700 26px / 1.1 var(--font-type); }

.stamp {
  margin: 0;
  padding: 4px 10px;
  border: 4px double var(--red);
  border-radius: 6px;
  color: var(--red);
  font: 700 22px / 1.1 var(--font-sans);
  letter-spacing: 3px;
  text-align: center;
  text-transform: uppercase;
  rotate: 5deg;
  animation: stamp 0.25s 0.2s ease-in both;
}

.stamp small {
  display: block;
  color: inherit;
  font-size: 10px;
  letter-spacing: 0;
  text-transform: none;
}

/* Each reply is a slip that's been torn from the machine. */
.reply {
  margin: 0 0 12px;
  padding: 14px 18px 22px;
  background: var(--paper);
  mask: var(--torn-edge);
  animation: print 0.9s 0.5s steps(9) both;
}

.reply h3 { margin: 0; color: #6a6454; font: 700 12px var(--font-type); text-transform: uppercase; }
.words { margin: 0; font: italic 19px / 1.3 var(--font-book); }
.letters { display: flex; flex-wrap: wrap; gap: 4px; margin: 8px 0 10px; }

.letters span {
  width: 30px;
  border: 2px dashed var(--red);
  border-radius: 50%;
  color: var(--red);
  font: 700 16px / 26px var(--font-sans);
  text-align: center;
}

.letters .right { border: 2px solid var(--green); color: white; background: var(--green); }

.awards {
  display: grid;
  grid-template-columns: repeat(3, 1fr);
  margin: 16px 0;
  padding: 0;
  list-style: none;
}

.awards li { margin: 0; font-size: 14px; text-align: center; }
.star { display: block; color: #8f8468; font-size: 42px; line-height: 1.1; }
.star::before { content: "☆"; }
.earned .star { color: #e9a510; text-shadow: 0 2px #94650a; animation: stamp 0.3s 1.3s both; }
.earned .star::before { content: "★"; }

footer { display: flex; flex-wrap: wrap; justify-content: end; gap: 8px; margin-top: 16px; }

@keyframes stamp { from { scale: 2.5; opacity: 0; } }

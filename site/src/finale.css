.finale { width: min(480px, 100vw - 24px); color: var(--ink); background: var(--plastic); }
h2 { margin: 0 0 16px; font: 700 20px var(--font-type); }

article {
  padding: 18px clamp(10px, 4vw, 32px) 34px;
  background: var(--paper);
  mask: var(--torn-edge);
  animation: print 1.8s steps(18) both;
}

h3 { margin: 0 0 12px; color: #6a6454; font: 700 12px var(--font-type); text-transform: uppercase; }

article p {
  margin: 0;
  font: 700 clamp(13px, 3.9vw, 19px) / 1.7 var(--font-type);
  white-space: nowrap;
}

/* The margin is only marked once there has been time to read the fax. */
b { display: inline-block; font-weight: inherit; background: #b6f09c; animation: mark 0.4s both; }

.total { margin: 16px 0; font: italic 19px var(--font-book); text-align: center; }
footer { display: flex; justify-content: end; gap: 8px; }

@keyframes mark { from { background: transparent; } }

main {
  display: grid;
  grid-template: minmax(19rem, 1fr) auto / minmax(0, 1fr);
  min-height: 100dvh;
  background: var(--night);
  color: var(--dough);
}

/* The heading lies on the table, and a hand passes through it. */
header {
  position: absolute;
  inset: 0 0 auto;
  z-index: 1;
  display: flex;
  align-items: start;
  justify-content: space-between;
  padding: 1.1rem 1.5rem 2rem;
  background: linear-gradient(rgb(16 24 42 / 0.85), transparent);
  pointer-events: none;
}

.actions { display: flex; pointer-events: auto; }

h1 {
  margin: 0;
  font: 400 1.9rem/1.1 var(--font-heading);
  white-space: nowrap;
}

h1 span {
  font-style: italic;
  letter-spacing: 0.35em;
  background: linear-gradient(90deg, var(--dough), rgb(250 235 203 / 0.4));
  background-clip: text;
  color: transparent;
}

hgroup p {
  margin: 0.2rem 0 0;
  color: var(--faint);
}

.alert { position: absolute; inset: 5.5rem 1rem auto; z-index: 1; width: fit-content; margin: auto; }

.dock {
  display: grid;
  grid-template-columns: repeat(3, minmax(0, 27rem));
  justify-content: center;
  gap: 1rem 2.5rem;
  padding: 0.9rem 1.5rem 1rem;
  border-top: 1px solid var(--seam);
}

@media (max-width: 62rem) {
  main { grid-template-rows: minmax(52dvh, 1fr) auto; }
  .dock { grid-template-columns: repeat(auto-fit, minmax(min(19rem, 100%), 1fr)); }
}

@media (max-width: 44rem) {
  header { align-items: center; padding: 0.5rem 0.4rem 1.5rem 1rem; }
  h1 { font-size: 1.2rem; }
  hgroup p { display: none; }
  .dock { padding-inline: 1rem; }
}

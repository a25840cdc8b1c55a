main {
  --loops-height: 2.9rem;
  --loops-in-a-row: 6;
  --notice-height: 1.4rem;
  display: grid;
  grid-template: auto minmax(min(14rem, 70dvh), 1fr) auto auto / minmax(0, 1fr);
  min-height: 100dvh;
  background: var(--night);
  color: var(--dough);
}

/* The heading has a row of its own, since dough can lie anywhere on the table. */
header {
  display: grid;
  grid-template-columns: 1fr auto;
  align-items: center;
  padding: 0.5rem 1.5rem;
  border-bottom: 1px solid var(--seam);
}

.actions { display: flex; }

h1 {
  margin: 0;
  font: 400 1.9rem/1.1 var(--font-heading);
  white-space: nowrap;
}

h1 span {
  font-style: italic;
  letter-spacing: 0.35em;
  background: linear-gradient(90deg, var(--dough), rgb(250 235 203 / 0.4));
  background-clip: text;
  color: transparent;
}

hgroup p {
  margin: 0.2rem 0 0;
  color: var(--faint);
}

.alert { grid-column: 1 / -1; margin: 0.5rem auto 0; }

/* Its top is left bare for the table's notices. */
.dock {
  display: grid;
  grid-template-columns: repeat(3, minmax(0, 27rem));
  justify-content: center;
  gap: 1rem 2.5rem;
  padding: var(--notice-height) 1.5rem 0.5rem;
  border-top: 1px solid var(--seam);
}

@media (max-width: 62rem) {
  main { grid-template-rows: auto minmax(52dvh, 1fr) auto auto; }
  .dock { grid-template-columns: repeat(auto-fit, minmax(min(19rem, 100%), 1fr)); }
}

@media (max-width: 44rem), (max-height: 32rem) {
  header { padding-block: 0.25rem; }
  h1 { font-size: 1.2rem; }
  hgroup p { display: none; }
}

@media (max-width: 44rem) {
  header { padding-inline: 1rem 0.4rem; }
  .dock { padding-inline: 1rem; }
}

/* The list of loops takes two rows, and then three, so that a finger can tell its buttons apart. */
@media (max-width: 41rem) {
  main { --loops-height: 5.1rem; --loops-in-a-row: 3; }
}

@media (max-width: 22rem) {
  main { --loops-height: 7.3rem; --loops-in-a-row: 2; }
}

/* Its height is fixed, so that the table doesn't move under a finger as loops come and go. */
section {
  display: flex;
  justify-content: center;
  gap: 0.4rem;
  height: var(--loops-height);
  padding: 0.25rem 0.5rem;
  border-top: 1px solid var(--seam);
  outline: none;
  font-size: 0.85rem;
}

p { align-self: center; margin: 0; color: var(--faint); line-height: 1.15; text-align: center; }

button { height: auto; min-height: 0; font-size: inherit; }
.toggle { flex: none; width: 8.2rem; max-height: 4.75rem; padding: 0; }
.toggle.waiting,
.toggle.waiting:hover:enabled { background: #ffb08f; color: var(--night); font-weight: 600; }

/* There's always room for six, so that no button slides under the pointer that pauses them. */
ul {
  display: grid;
  flex: 0 1 64rem;
  grid-template:
    repeat(calc(6 / var(--loops-in-a-row)), minmax(0, 1fr))
    / repeat(var(--loops-in-a-row), minmax(0, 1fr));
  gap: inherit;
  margin: 0;
  padding: 0;
  list-style: none;
}

li {
  display: grid;
  grid-template: "numeral lap pace remove" minmax(0, 1fr) / auto 1fr 2.75rem 2rem;
  align-items: center;
  margin: 0;
  border: 1px solid var(--seam);
  border-radius: var(--radius);
}

b {
  width: 1.4rem;
  margin-left: 0.3rem;
  border-radius: 1rem;
  background: hsl(var(--hue) 90% 72%);
  color: var(--night);
  font: 700 0.8rem/1.1rem var(--font-heading);
  text-align: center;
}

.lap { grid-area: lap; text-align: center; white-space: nowrap; }
li button { align-self: stretch; min-width: 0; padding: 0; }
.remove { grid-area: remove; }

/* Its words take two lines. It's pressed several times running, which mustn't zoom the page. */
.pace {
  grid-area: pace;
  border: 0;
  border-radius: 4px;
  background: var(--seam);
  font-size: 0.75rem;
  line-height: 1.1;
  white-space: normal;
  word-spacing: 2rem;
  touch-action: manipulation;
}

.pace.slowed { background: hsl(var(--hue) 60% 60% / 0.3); }
.pace:hover:enabled { background: hsl(var(--hue) 60% 60% / 0.45); }

@media (max-width: 74rem) {
  ul { flex-basis: 48rem; }
  li { grid-template: "numeral pace remove" 1fr "lap pace remove" 1fr / 1fr 2.5rem 1.6rem; }
  b { justify-self: center; margin: 2px 0 0; line-height: 1rem; }
  .lap { font-size: 0.75rem; line-height: 1; }
}

@media (max-width: 56rem) {
  section { gap: 0.15rem; padding: 0.15rem 0.25rem; font-size: 0.75rem; }
  .toggle { flex-direction: column; gap: 0; width: 2.8rem; line-height: 1.2; }
  .noun { display: none; }
  li { border-radius: 6px; }
}

/* These are the widths where a row is at its tightest. */
@media (max-width: 24rem), (41rem < width <= 45rem) {
  li { grid-template-columns: 1fr 2.2rem 1.5rem; }
  .lap, .pace { font-size: 0.7rem; }
}

/* Its height is fixed, so that the table doesn't move under a finger as loops come and go. */
section {
  display: flex;
  justify-content: center;
  gap: 0.4rem;
  height: var(--loops-height);
  padding: 0.25rem 0.5rem;
  border-top: 1px solid var(--seam);
  outline: none;
  font-size: 0.85rem;
}

p { align-self: center; margin: 0; color: var(--faint); line-height: 1.15; text-align: center; }

button { height: auto; min-height: 0; font-size: inherit; }
.toggle { flex: none; width: 8.2rem; padding: 0; }
.toggle.waiting,
.toggle.waiting:hover:enabled { background: #ffb08f; color: var(--night); font-weight: 600; }

/* There's always room for six, so that no button slides under the pointer that pauses them. */
ul {
  display: grid;
  flex: 0 1 48rem;
  grid-template-columns: repeat(6, minmax(0, 1fr));
  gap: inherit;
  margin: 0;
  padding: 0;
  list-style: none;
}

li {
  display: grid;
  grid-template: "numeral lap remove" 1fr / auto 1fr 2rem;
  align-items: center;
  margin: 0;
  border: 1px solid var(--seam);
  border-radius: var(--radius);
}

b {
  width: 1.4rem;
  margin-left: 0.3rem;
  border-radius: 1rem;
  background: hsl(var(--hue) 90% 72%);
  color: var(--night);
  font: 700 0.8rem/1.1rem var(--font-heading);
  text-align: center;
}

.lap { grid-area: lap; text-align: center; white-space: nowrap; }
li button { grid-area: remove; align-self: stretch; min-width: 0; padding: 0; }

@media (max-width: 56rem) {
  .toggle { width: 5.4rem; }
  .noun { display: none; }
}

@media (max-width: 48rem) {
  section { gap: 0.15rem; padding: 0.15rem 0.25rem; font-size: 0.75rem; }
  .toggle { flex-direction: column; gap: 0; width: 2.8rem; line-height: 1.2; }
  li { grid-template: "numeral remove" 1fr "lap lap" 1rem / auto minmax(0, 1fr); border-radius: 6px; }
  b { width: 1.15rem; margin-left: 0.1rem; font-size: 0.7rem; }
  .lap { line-height: 1; }
}

section {
  display: grid;
  grid-template-rows: auto auto 1fr auto;
  gap: 0.4rem;
  min-height: 9.6rem;
}

.tools { display: grid; grid-template-columns: repeat(4, 1fr); gap: 0.4rem; }
.tools button { min-height: 2.6rem; gap: 0.3rem; padding-inline: 0.2rem; }

p { min-height: 2lh; margin: 0; color: var(--faint); font-size: 0.85rem; line-height: 1.3; }

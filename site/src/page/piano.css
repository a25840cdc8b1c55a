section { display: grid; grid-template-rows: auto 1fr auto; gap: 0.4rem; }
header { display: flex; align-items: baseline; justify-content: space-between; }
header p { margin: 0; color: #ffb08f; font-size: 0.85rem; line-height: 1; }
.row { --gap: 0.4rem; color: var(--faint); font-size: 0.85rem; }
.keys { display: flex; min-height: 5.4rem; touch-action: none; }

.keys button {
  align-items: end;
  min-width: 0;
  min-height: 0;
  padding: 0 0 0.3rem;
  border: 0;
  border-bottom: 4px solid var(--ink);
  border-radius: 2px 2px 6px 6px;
  font-size: 0.7rem;
  transition: background 0.15s;
}

.keys button.white { flex: 1; height: auto; margin: 0 1px; background: var(--dough); color: #6b5c40; }

.keys button.black {
  z-index: 1;
  flex: 0 0 6.4%;
  height: 3.2rem;
  margin: 0 -3.2%;
  background: var(--cloth);
  color: var(--faint);
}

.keys button:hover { filter: brightness(1.12); }
.keys button:is(.lit, :active) { background: var(--ink); color: white; }

@media (hover: none) {
  .keys button { font-size: 0; }
}

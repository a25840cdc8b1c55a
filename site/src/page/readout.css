/* Its height is fixed, so that the table doesn't move under a finger as the layers change. */
section { height: 9.6rem; overflow: auto; }

header {
  display: flex;
  align-items: baseline;
  justify-content: space-between;
  padding-bottom: 0.45rem;
  border-bottom: 1px solid var(--seam);
}

header p { margin: 0; font: 600 1.15rem/1.2 var(--font-heading); }
.silence { margin: 0.6rem 0 0; color: var(--faint); }
ol { margin: 0.3rem 0 0; padding: 0; list-style: none; }

li {
  display: grid;
  grid-template-columns: 2.6rem 1fr 4.4rem 4.4rem 5.6rem;
  align-items: center;
  min-height: 1.75rem;
  margin: 0;
}

.slice { margin-right: 0.6rem; border-radius: 4px; }

.detail {
  color: var(--faint);
  font-size: 0.85rem;
  font-variant-numeric: tabular-nums;
  text-align: end;
  white-space: nowrap;
}

.crowded { display: grid; grid: repeat(4, auto) / auto-flow 1fr; }
.crowded li { grid-template-columns: 2.2rem 1fr; }
.crowded .detail { display: none; }

/* Its height is fixed, so that the table doesn't move under a finger as the layers change. */
section { height: 9.6rem; overflow: auto; container-type: inline-size; }

header {
  display: flex;
  align-items: baseline;
  justify-content: space-between;
  padding-bottom: 0.45rem;
  border-bottom: 1px solid var(--seam);
}

header p { margin: 0; font: 600 1.15rem/1.2 var(--font-heading); }
.silence { margin: 0.6rem 0 0; color: var(--faint); }
ol { --slice-width: 2.6rem; --detail-size: 0.85rem; margin: 0.3rem 0 0; padding: 0; list-style: none; }

li {
  display: grid;
  grid-template-columns:
    var(--slice-width) 1fr
    calc(5.2 * var(--detail-size)) calc(6 * var(--detail-size)) calc(6.6 * var(--detail-size));
  align-items: center;
  min-height: 1.75rem;
  margin: 0;
}

b { white-space: nowrap; }
.slice { margin-right: 0.6rem; border-radius: 4px; }

.detail {
  color: var(--faint);
  font-size: var(--detail-size);
  font-variant-numeric: tabular-nums;
  text-align: end;
  white-space: nowrap;
}

/* A chord's notes take a line of their own, above its details. */
.chords { --detail-size: 0.75rem; line-height: 1.05; }
.chords li { grid-template-columns: var(--slice-width) 4.2rem 4.8rem 1fr; align-content: center; height: 1.8rem; }
.chords b { grid-column: 2 / -1; font-size: 0.85rem; }
.chords .slice { grid-row: span 2; }
.chords .detail { text-align: start; }

.crowded { --slice-width: 2.2rem; display: grid; grid: repeat(4, auto) / auto-flow 1fr; }
.crowded li { grid-template-columns: var(--slice-width) 1fr; }
.crowded .detail { display: none; }

.crowded.chords { --slice-width: 1.4rem; }
.crowded.chords b { font-size: 0.75rem; }
.crowded.chords .slice { grid-row: auto; }

.crowded.packed { grid-template-rows: repeat(8, auto); }
.crowded.packed li { height: 0.9rem; min-height: 0; }
.crowded.packed .slice { max-height: 0.75rem; }

@container (max-width: 21rem) {
  ol, .crowded { --slice-width: 1.4rem; --detail-size: 0.75rem; }
}

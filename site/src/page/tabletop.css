/* A checked linen cloth under a lamp. */
#table {
  position: relative;
  touch-action: none;
  -webkit-user-select: none;
  user-select: none;
  cursor: pointer;
  outline-offset: -3px;
  --stripe: rgb(160 190 240 / 0.05) 0 14px, transparent 0 36px, rgb(160 190 240 / 0.1) 0 37px, transparent 0 60px;
  --thread: rgb(0 0 0 / 0.09) 0 1px, transparent 0 3px;
  background:
    radial-gradient(ellipse at 46% 44%, rgb(255 220 160 / 0.09), transparent 50%, rgb(6 10 22 / 0.6)),
    repeating-linear-gradient(0deg, var(--thread)),
    repeating-linear-gradient(90deg, var(--thread)),
    repeating-linear-gradient(0deg, var(--stripe)),
    repeating-linear-gradient(90deg, var(--stripe)),
    var(--cloth);
}

#table:is(.pulling, .folding) { cursor: grab; }
#table:is(.pulling, .folding):active { cursor: grabbing; }

svg,
#table :global(canvas) {
  position: absolute;
  inset: 0;
  width: 100%;
  height: 100%;
}

/* With a layer of its own, a moving loop doesn't make the browser paint its track again. */
#hands { will-change: transform; }

svg * { pointer-events: none; }
text { text-anchor: middle; }

.letter {
  font: italic 26px var(--font-heading);
  fill: #b9c8ea;
  opacity: 0.5;
}

#table:not(:focus-visible) :is(.aim, #key-help) { display: none; }
.aim { fill: var(--night); stroke: white; stroke-width: 3; }

/* A hint hangs below the table, where it covers no dough. */
p {
  position: absolute;
  inset: calc(100% + 0.3rem) 1rem auto;
  z-index: 2;
  width: fit-content;
  margin: 0 auto;
  padding: 0.2rem 0.8rem;
  border-radius: var(--radius);
  background: var(--cloth);
  pointer-events: none;
}

/* Nor does it cover the list of loops. */
#table.has-loops p { margin-top: var(--loops-height); }

/* A notice keeps to the line that's left for it under the list. */
#table.has-loops .notice {
  inset: calc(100% + 2px) 0 auto;
  padding-block: 0;
  font-size: 0.85rem;
  line-height: calc(var(--notice-height) - 2px);
}

.refusal + #key-help { display: none; }
#key-help { max-width: 28rem; font-size: 0.8rem; line-height: 1.15; text-align: center; }

.fingertip {
  fill: rgb(16 24 42 / 0.2);
  stroke: white;
  stroke-width: 3;
  filter: drop-shadow(0 1px 3px rgb(16 24 42 / 0.8));
}

.silent .fingertip {
  stroke: var(--faint);
  stroke-width: 1.5;
  stroke-dasharray: 3 5;
}

.invitation path { fill: none; stroke: var(--dough); stroke-width: 2; stroke-linecap: round; }
.invitation text { fill: var(--dough); font: italic 24px var(--font-heading); }

.count circle { fill: var(--night); }
.count text { fill: var(--dough); font-size: 17px; font-weight: 600; }

.ripple {
  fill: none;
  stroke: white;
  stroke-width: 1.5;
  transform-box: fill-box;
  transform-origin: center;
  animation: spread 1.6s ease-out infinite;
}

@keyframes spread {
  to { scale: 3.6; opacity: 0; }
}

@media (prefers-reduced-motion: reduce) {
  .ripple { display: none; }
}

@media (max-width: 44rem) {
  .touch > * { transform: scale(2); }
  .invitation text { font-size: 32px; translate: 0 14px; }
}

.chart {
  display: grid;
  grid-template-columns: var(--track-names-width) minmax(0, 1fr);
  padding-top: 1rem;
  border-top: 1px solid var(--border);
}
.levels, .plot { position: relative; height: 8.5rem; }
.levels span { position: absolute; translate: 0 -50%; font-size: 0.85rem; font-weight: 600; }
.caption { align-self: center; color: var(--muted-foreground); font-size: 0.72rem; }
p { grid-column: 2; margin: 0.4rem 0 0; color: var(--muted-foreground); font-size: 0.85rem; }

svg { display: block; width: 100%; height: 100%; }
polyline { fill: none; stroke-width: 2; stroke-linejoin: round; vector-effect: non-scaling-stroke; }
polyline.firm { stroke: var(--qualifying); }
polyline.possible { stroke: var(--uncertain); }
.under { fill: var(--qualifying); opacity: 0.16; }
.between { fill: var(--uncertain); opacity: 0.24; }
.threshold { position: absolute; inset-inline: 0; border-top: 1.5px dashed var(--foreground); }

.cursor { position: absolute; inset-block: 0; margin-left: -1px; border-left: 2px solid var(--foreground); }
.cursor b { position: absolute; left: -1px; width: 0.7rem; height: 0.7rem; border: 2px solid var(--card); border-radius: 50%; translate: -50% -50%; }
.cursor .firm { background: var(--qualifying); }
.cursor .possible { background: var(--uncertain); }
.cursor span { position: absolute; left: 0.8rem; padding-inline: 0.25rem; border-radius: 4px; background: color-mix(in srgb, var(--card) 88%, transparent); font-size: 0.78rem; white-space: nowrap; }
.cursor .firm span { top: 0.3rem; }
.cursor .possible span { bottom: 0.3rem; }
.flipped span { right: 0.8rem; left: auto; }

/* The slider lies unseen over the whole plot, and the cursor stands in for its thumb. */
input { position: absolute; inset: 0 -0.5rem; width: calc(100% + 1rem); max-width: none; height: 100%; margin: 0; opacity: 0; cursor: ew-resize; touch-action: pan-y; }
.plot:has(input:focus-visible) { outline: 2px solid var(--ring); outline-offset: 3px; }

@media (max-width: 40rem) {
  .levels span { font-size: 0.7rem; }
  p { grid-column: 1 / -1; }
}

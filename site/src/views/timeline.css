.ribbons { display: grid; grid-template-columns: var(--track-names-width) minmax(0, 1fr); }
.names, .tracks { display: grid; grid-auto-rows: 1.9rem; gap: 0.3rem; padding-block: 0.45rem; }
.names { align-items: center; font-size: 0.85rem; font-weight: 600; }
.tracks { position: relative; cursor: grab; touch-action: pan-y; user-select: none; }
.tracks:active { cursor: grabbing; }

.ribbon { display: flex; overflow: hidden; border-radius: 4px; }
.ribbon > div { container-type: inline-size; display: grid; flex: none; place-content: center; }
.ribbon span { color: #1d2422; font-size: 0.7rem; font-weight: 700; }
@container (max-width: 1.2rem) { .ribbon span { display: none; } }

[data-hue="0"] { background: #e8908a; }
[data-hue="1"] { background: #c3dbe8; }
[data-hue="2"] { background: #b79be0; }
[data-hue="3"] { background: #6f9fdc; }
[data-hue="4"] { background: #a5c46a; }
[data-hue="5"] { background: #e6a3cd; }
[data-hue="6"] { background: #c9a37a; }
[data-hue="7"] { background: #6cc6c9; }
.unknown { background: repeating-linear-gradient(135deg, var(--card) 0 3px, var(--nonqualifying) 3px 5px); }
.ribbon .unknown span { color: var(--foreground); }

.veil, .frame { position: absolute; inset-block: 0; pointer-events: none; }
.veil { background: color-mix(in srgb, var(--card) 50%, transparent); }
.frame { border: 2px solid var(--foreground); border-radius: 6px; }
.frame::before, .frame::after {
  content: "";
  position: absolute;
  top: calc(50% - 0.9rem);
  width: 7px;
  height: 1.8rem;
  border-radius: 4px;
  background: var(--foreground);
}
.frame::before { left: -5px; }
.frame::after { right: -5px; }

.axis { position: relative; grid-column: 2; height: 1.3rem; margin-top: 0.2rem; overflow: hidden; }
.axis span { position: absolute; padding-left: 0.25rem; border-left: 1px solid var(--input); color: var(--muted-foreground); font-size: 0.72rem; }
.axis .year { color: var(--foreground); font-weight: 700; }
.key { margin: -0.5rem 0 0 var(--track-names-width); }

@media (max-width: 40rem) {
  .names { font-size: 0.7rem; }
  .axis span { padding-left: 1px; font-size: 0.6rem; }
  .key { margin-left: 0; }
}

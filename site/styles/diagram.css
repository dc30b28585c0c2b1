.canvas {
  flex: 1;
  min-height: 0;
  container-type: size;
  touch-action: none;
  background: radial-gradient(color-mix(in srgb, var(--ink) 12%, transparent) 1px, transparent 1.2px) 0 0 / 22px 22px var(--paper);
}

/* The zoom buttons would cover the last row on the right, and the left corner is usually empty. */
.canvas :has(> button[aria-label="Zoom in"]) { inset: auto auto 4px 10px; flex-direction: column }

.diagram { width: 100cqw; height: 100cqh; font-variant-numeric: tabular-nums; user-select: none; touch-action: none }
.diagram text { fill: var(--ink) }
.diagram .heading { font-size: 11px; font-weight: 600; letter-spacing: .08em; text-transform: uppercase; fill: var(--faint-ink) }
.diagram .heading.last { text-anchor: end }

.ribbon { fill: var(--tone); fill-opacity: .36; stroke: var(--tone); stroke-opacity: .6; stroke-width: .75 }
.ribbon.unidentified { fill-opacity: .08; stroke-dasharray: 4 3; stroke-width: 1.1; stroke-opacity: .8 }

.node .face { fill: var(--face); stroke: var(--tone); stroke-width: 1.5 }
.node .symbol { color: var(--tone) }
.node .name { font-size: 14px; font-weight: 600 }
.node .fate { font-size: 12px; text-anchor: end; fill: var(--tone) }
.node .note { font-size: 12.5px; fill: var(--faint-ink) }
.node .hides { font-size: 12.5px; font-style: italic; fill: var(--faint-ink) }
.node .estimate { font-size: 15px; font-weight: 700; text-anchor: end; fill: var(--tone) }
.node .basis { text-anchor: end }
.node .multiplier rect { fill: var(--tone) }
.node .multiplier text { font-size: 13px; font-weight: 700; text-anchor: middle; fill: var(--face) }

.node.end .face { stroke: color-mix(in srgb, var(--tone) 45%, var(--face)); stroke-width: 1 }
.node.kind-counted .face { fill: color-mix(in srgb, #f2c14e 16%, var(--face)); stroke: #d9a62e }
.node.kind-counted .symbol { color: var(--counted) }
.node.kind-counted .basis { fill: var(--counted) }
.node.unidentified .face { fill: var(--paper); stroke: var(--unidentified); stroke-dasharray: 4 3 }
.node.unidentified .name { font-style: italic; fill: var(--faint-ink) }

.ribbon { pointer-events: none }
.ribbon, .node { transition: opacity .2s, transform .25s, d .25s }
.ribbon.dimmed { opacity: .25 }
.node.dimmed:not(:hover, :focus-within) { opacity: .45 }
.node .body { cursor: pointer; outline: none }
.node .body:hover .face { stroke-width: 2.2 }
.node .body[aria-pressed=true] .face { stroke: var(--tone); stroke-width: 3; filter: drop-shadow(0 2px 5px #0003) }
.node .body:focus-visible .face { stroke: var(--ink); stroke-width: 3 }

.port { cursor: crosshair; outline: none }
.fold { cursor: pointer; outline: none }
:is(.port, .fold) .reach { fill: transparent }
:is(.port, .fold) .knob { fill: var(--face); stroke: var(--tone); stroke-width: 1.5 }
:is(.port, .fold) path { fill: none; stroke: var(--tone); stroke-width: 2; stroke-linecap: round }
:is(.port, .fold):is(:hover, :focus-visible) .knob { fill: var(--tone) }
:is(.port, .fold):is(:hover, :focus-visible) path { stroke: var(--face) }
:is(.port, .fold):focus-visible .knob { stroke: var(--ink); stroke-width: 3 }

.is-wiring, .is-wiring .node .body { cursor: grabbing }
.node.hovered .body .face { stroke: var(--ink); stroke-width: 3.5 }
.loose-wire { fill: none; stroke: var(--ink); stroke-width: 2.5; stroke-dasharray: 7 5; pointer-events: none }
.loose-end { fill: var(--ink); pointer-events: none }

.legend { display: flex; justify-content: space-between; align-items: center; gap: 4px 20px; height: 3rem; padding: 0 22px; font-size: .85rem; line-height: 1.25; color: var(--faint-ink) }
.legend p { margin: 0 }
.legend b { color: var(--ink) }
.legend ul { display: flex; gap: 14px; margin: 0; padding: 0; list-style: none; white-space: nowrap }
.legend li { display: flex; align-items: center; gap: 6px; margin: 0 }
.legend li::before { content: ""; width: 18px; height: 7px; background: var(--tone); opacity: .65 }

@media (hover: none) {
  .mouse-only { display: none }
}

@media (prefers-reduced-motion: reduce) {
  .ribbon, .node { transition: none }
}

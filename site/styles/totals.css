.fates { display: flex; flex-wrap: wrap; gap: 8px; margin: 0 0 10px }
.fates div { flex: 1; padding: 8px 12px; border-radius: 8px; background: color-mix(in srgb, var(--tone) 9%, transparent) }
.fates dt { font-size: .8rem; font-weight: 600; color: var(--tone); white-space: nowrap }
.fates dd { margin: 0; font-size: 1.2rem; font-weight: 600; white-space: nowrap }
.fates small { font-size: .8rem; font-weight: 400; color: var(--faint-ink) }

.totals :is(th, td) { padding: 6px 8px; line-height: 1.3 }
.totals .wrap { min-width: 0 }
.totals :is(th, td) small { display: block; font-weight: 400; color: var(--faint-ink) }
.totals td.sum { font-weight: 600 }
.totals .species { font-weight: 600 }
.totals .species.breakable { min-width: 10em; overflow-wrap: anywhere }
.totals .species.unidentified { font-style: italic; color: var(--faint-ink) }
.totals .bar { display: flex; height: 4px; margin-top: 5px; min-width: 70px }
.totals .bar span { background: var(--tone) }
.totals .overlap { grid-column: 1 / -1; contain: inline-size; display: flex; gap: 6px; margin: 2px 0; padding: 6px 8px; font-size: .8rem; font-weight: 400 }
.totals .overlap svg { flex: none }

/* A grid shares the width out in an order that a table can't. The names get their longest word, the
   figures get what they need of the rest or else wrap, and the names get what's left. */
.totals table { display: grid; grid-template-columns: minmax(min-content, 1fr) repeat(3, minmax(0, max-content)); min-width: 0 !important; font-variant-numeric: tabular-nums }
.totals :is(thead, tbody, tr) { display: grid; grid-column: 1 / -1; grid-template-columns: subgrid }
.totals colgroup { display: none }
.totals :is(th, td) { width: auto !important; min-width: 0; height: auto; align-content: center; white-space: normal; overflow-wrap: break-word }
.totals td { text-wrap: balance }

/* A warning is in the name's cell, which stretches so that it runs under the figures too. */
.totals tr:has(.overlap) > :first-child { grid-area: 1 / 1 / 3 / -1; display: grid; grid-template: subgrid / subgrid }
.totals tr:has(.overlap) > :first-child > div { align-self: center; padding-inline-end: 8px }
.totals tr:has(.overlap) > :not(:first-child) { grid-row: 1; border-bottom: 0; background: none }
.totals tr:has(.overlap) > :nth-child(2) { grid-column: 2 }
.totals tr:has(.overlap) > :nth-child(3) { grid-column: 3 }
.totals tr:has(.overlap) > :nth-child(4) { grid-column: 4 }

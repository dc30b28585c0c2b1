.fates { display: flex; flex-wrap: wrap; gap: 8px; margin: 0 0 10px }
.fates div { flex: 1; padding: 8px 12px; border-radius: 8px; background: color-mix(in srgb, var(--tone) 9%, transparent) }
.fates dt { font-size: .8rem; font-weight: 600; color: var(--tone); white-space: nowrap }
.fates dd { margin: 0; font-size: 1.2rem; font-weight: 600; white-space: nowrap }
.fates small { font-size: .8rem; font-weight: 400; color: var(--faint-ink) }

.totals :is(th, td) { padding: 6px 8px; line-height: 1.3 }
.totals .wrap { min-width: 0 }
.totals :is(th, td) small { display: block; font-weight: 400; color: var(--faint-ink) }
.totals td.sum { font-weight: 600 }
.totals .species { font-weight: 600 }
.totals .species.breakable { min-width: 10em; overflow-wrap: anywhere }
.totals .species.unidentified { font-style: italic; color: var(--faint-ink) }
.totals .bar { display: flex; height: 4px; margin-top: 5px; min-width: 70px }
.totals .bar span { background: var(--tone) }
.totals .overlap { display: flex; overflow-wrap: anywhere; gap: 6px; margin: 6px 0 2px; padding: 6px 8px; font-size: .8rem; font-weight: 400 }
.totals .overlap svg { flex: none }

/* A grid shares the width out in an order that a table can't. The names get their longest word, the
   figures get what they need of the rest or else wrap, and the names get what's left. */
.totals table { display: grid; grid-template-columns: minmax(min-content, 1fr) repeat(3, minmax(0, max-content)); min-width: 0 !important; font-variant-numeric: tabular-nums }
.totals :is(thead, tbody, tr) { display: grid; grid-column: 1 / -1; grid-template-columns: subgrid }
.totals colgroup { display: none }
.totals :is(th, td) { width: auto !important; min-width: 0; height: auto; align-content: center; white-space: normal; overflow-wrap: break-word }

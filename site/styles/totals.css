.fates { display: flex; flex-wrap: wrap; gap: 8px; margin: 0 0 10px }
.fates div { flex: 1; padding: 8px 12px; border-radius: 8px; background: color-mix(in srgb, var(--tone) 9%, transparent) }
.fates dt { font-size: .8rem; font-weight: 600; color: var(--tone); white-space: nowrap }
.fates dd { margin: 0; font-size: 1.2rem; font-weight: 600; white-space: nowrap }
.fates small { font-size: .8rem; font-weight: 400; color: var(--faint-ink) }

.totals :is(th, td) { padding: 6px 8px; line-height: 1.3 }
.totals .wrap { min-width: 0 }
.totals :is(th, td) small { display: block; font-weight: 400; color: var(--faint-ink) }
.totals td.sum { font-weight: 600 }
.totals .species { font-weight: 600; overflow-wrap: anywhere }
.totals .species.unidentified { font-style: italic; color: var(--faint-ink) }
.totals .bar { display: flex; height: 4px; margin-top: 5px; min-width: 70px }
.totals .bar span { background: var(--tone) }
.totals .overlap { display: flex; gap: 6px; margin: 6px 0 2px; padding: 6px 8px; font-size: .8rem; font-weight: 400 }
.totals .overlap svg { flex: none }

/* The columns take only the room that their figures need, so that all of them fit the panel. */
.totals table { table-layout: auto; min-width: 0 !important; font-variant-numeric: tabular-nums }
.totals :is(col, th) { width: auto !important; min-width: 0 }

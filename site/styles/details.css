.details { font-variant-numeric: tabular-nums; overflow-wrap: anywhere }
.details p { margin: 0 }
.details h2 { margin: 0; font-size: 1.6rem; font-weight: 600 }
.details h3 { margin: 20px 0 8px; font: 600 .72rem var(--font-sans); letter-spacing: .08em; text-transform: uppercase; color: var(--faint-ink) }
.details .kind { font-size: .85rem; color: var(--faint-ink) }
.details .kind span { font-weight: 600; color: var(--tone) }
.details .remark { margin-top: 12px; padding: 8px 12px; border-radius: 8px; background: var(--paper) }
.details .link { text-align: start; white-space: normal }
.details > .link { margin-top: 12px }
.details :is(ol, ul) { margin: 0; padding: 0; list-style: none }
.details li { margin: 0 }

.ledger li { display: flex; justify-content: space-between; gap: 16px; padding: 2px 0 }
.ledger li span:last-child { white-space: nowrap }
.ledger :is(.opening, .closing) { font-weight: 600 }
.ledger li.closing { margin-top: 4px; padding-top: 4px; border-top: 1px solid var(--ink) }

.path li { position: relative; padding: 3px 0 12px 38px }
.path li:last-child { padding-bottom: 4px }
.path li:not(:last-child)::before { content: ""; position: absolute; inset: 28px auto 0 13px; border-left: 2px solid color-mix(in srgb, var(--tone) 40%, transparent) }
.path .stop { position: absolute; inset: 0 auto auto 0; display: grid; place-items: center; width: 28px; height: 28px; border-radius: 50%; color: var(--tone); background: color-mix(in srgb, var(--tone) 13%, transparent) }
.path .line { display: flex; justify-content: space-between; align-items: baseline; gap: 12px }
.path .line span { white-space: nowrap }
.path .link { font-weight: 600; color: inherit; text-decoration: none }
.path .link:hover { text-decoration: underline }

.scaling .sum { display: flex; align-items: center; gap: 10px; margin: 4px 0 }
.scaling .sum b { padding: 1px 10px; border-radius: 1em; background: var(--tone); color: var(--face); white-space: nowrap }
.scaling p { font-size: .85rem; color: var(--faint-ink) }
.fraction { display: inline-grid; text-align: center }
.fraction > :first-child { padding: 0 6px; border-bottom: 1px solid }

.outcome { margin-top: 8px; padding: 8px 12px; border-radius: 8px; font-weight: 600; background: color-mix(in srgb, var(--tone) 9%, transparent) }
.routes li { margin-top: 16px }
.routes .outcome { margin-top: 4px }
.details .grand-total { display: flex; justify-content: space-between; gap: 12px; margin-top: 18px; padding-top: 10px; border-top: 2px solid var(--ink); font-size: 1.1rem }

.entry-buttons { display: flex; flex-wrap: wrap; gap: 6px; margin-top: 8px }
.add-buttons { display: grid; grid-template-columns: repeat(auto-fit, minmax(165px, 1fr)); gap: 6px }
.add-buttons button { justify-content: start; padding-inline: 10px }
.add-buttons svg { color: var(--tone) }

.outline .symbol { display: flex; color: var(--tone) }

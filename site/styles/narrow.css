@media (max-width: 860px) {
  .top-bar { gap: 6px; padding: 6px 10px }
  .top-bar h1 { margin: 0 }
  .top-bar h1 span { position: absolute; clip-path: inset(50%) }
  .top-bar .tools { gap: 0 }
  .balance { padding: 8px 12px 0 }
  .legend { height: 2.2rem; padding: 0 12px; font-size: .78rem }
}

@media (max-width: 520px) {
  .top-bar h1 img, .top-bar .new-haul span, .legend ul, .balance .whole, .balance dd small { display: none }
  .balance dl { justify-content: space-between; gap: 0 10px; margin-bottom: 4px }
  .balance dt { font-size: .72rem }
  .balance dd { font-size: .95rem }
  .panel-body { padding-inline: 10px }
  .totals :is(th, td) { padding-inline: 4px; font-size: .85rem }
  .totals th button { margin-inline: 0; padding-inline: 0; max-width: 100% }

  /* A heading's arrow hangs into the gap before it, which leaves its word more room. */
  .totals thead th:not(:first-child) svg { margin-inline-start: -12px }
}

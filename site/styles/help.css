dialog.help { width: min(40rem, 100vw - 1rem); max-width: none }
.help h2 { outline: none; font-size: 1.5rem }
.help h3 { font: 600 1rem var(--font-sans) }
.help ul { margin-block: 6px }
.help .kind-list { padding: 0; list-style: none }
.help .kind-list li { display: flex; gap: 10px; margin: 4px 0 }
.help .kind-list svg { flex: none; margin-top: 3px; color: var(--primary-text) }
.help footer { display: flex; justify-content: space-between; align-items: center; gap: 12px }

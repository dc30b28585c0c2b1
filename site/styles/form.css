/* The room below is for a toast, which would cover the buttons. */
dialog.entry-form { --above: min(10vh, 5rem); --below: 5rem; --room: calc(100dvh - var(--above) - var(--below)) }
dialog.entry-form { width: min(31rem, 100vw - 1rem); max-width: none; max-height: var(--room); margin-top: var(--above); padding: 0 }
dialog.entry-form[open] { display: flex; flex-direction: column; gap: 0 }

/* The form gives up its room to the messages, down to one field and its label. */
.entry-form .messages { flex: none; display: grid; gap: 6px; margin: 0; max-height: calc(var(--room) - 6rem); overflow: auto; overflow-wrap: anywhere }
.entry-form .messages:has(p) { padding: 12px 12px 4px }
.entry-form form { display: grid; gap: 14px; max-width: none; min-height: 0; margin: 0; padding: 24px; overflow: auto; scroll-padding-block: 2rem .5rem }
.entry-form .messages:has(p) + form { padding-top: 12px }
.entry-form h2 { margin: 0; overflow-wrap: anywhere }
.entry-form p { margin: 0 }
.entry-form .success { flex-wrap: wrap; row-gap: 0 }
.entry-form input:not([type=radio]) { width: 100% }
.entry-form .hint { font-size: .85rem; color: var(--faint-ink) }
.entry-form label[for] { margin-bottom: -8px }
.entry-form .pair { display: grid; grid-auto-flow: column; grid-auto-columns: 1fr; gap: 12px; align-items: start }
.entry-form .pair :is(.link, .hint) { margin-top: 4px; font-size: .85rem; white-space: normal; text-align: start }
.entry-form footer { display: flex; justify-content: end; gap: 8px }

.kinds { display: grid; grid-template-columns: repeat(4, 1fr); gap: 6px; margin-bottom: -6px }
.kinds label { position: relative; display: flex; flex-direction: column; align-items: center; gap: 4px; margin: 0; padding: 10px 4px 8px; border: 1px solid var(--border); border-radius: 8px; font-size: .85rem; line-height: 1.2; text-align: center; cursor: pointer }
.kinds svg { width: 22px; height: 22px }
.kinds input { position: absolute; inset: 0; width: 100%; height: 100%; margin: 0; opacity: 0; cursor: inherit }
.kinds label:has(:checked) { border-color: var(--primary); color: var(--primary-text); font-weight: 600; background: color-mix(in srgb, var(--primary) 10%, transparent) }
.kinds label:has(:focus-visible) { outline: 2px solid var(--ring); outline-offset: 1px }
.kinds label:has(:disabled) { opacity: .4; cursor: not-allowed }
.fate-choice { display: flex; flex-flow: row wrap; gap: 4px 18px }

@media (max-height: 640px) {
  dialog.entry-form { --above: .5rem }
  .entry-form .messages p { padding: 6px 10px; font-size: .9rem; line-height: 1.3 }
}

@media (max-height: 480px) {
  dialog.entry-form { --below: .5rem }
}

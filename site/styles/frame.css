.app { height: 100dvh; display: flex; flex-direction: column }
.app > main { flex: 1; min-height: 0 }

.unread-notices { flex: none; max-height: 35dvh; overflow: auto }
:is(.unread, .unsaved, .lost) { display: flex; flex-wrap: wrap; align-items: center; gap: 6px 8px; margin: 0; padding: 8px 16px; border-radius: 0 }
:is(.unread, .unsaved, .lost) p { flex: 1 1 22rem; margin: 0 }

.top-bar { display: flex; align-items: center; gap: 8px; padding: 8px 16px; background: var(--navy); color: #eef4f7 }
.top-bar h1 { display: flex; align-items: center; gap: 8px; margin: 0 12px 0 0; font-size: 1.25rem; font-weight: 500; white-space: nowrap }
.top-bar h1 img { width: 34px; height: 34px }

.stage { height: 100%; display: flex; flex-direction: column; background: var(--paper) }
.panel { height: 100%; display: flex; flex-direction: column; background: var(--background); --background: light-dark(#fff, #10212d) }
.panel > [role=tablist] { flex: none; margin: 4px 16px 0 }
.panel-body { position: relative; flex: 1; min-height: 0; overflow: auto; margin: 0; padding: 14px 16px 24px }
.footnote { margin: 10px 8px 0; font-size: .8rem; color: var(--faint-ink) }

.balance { padding: 14px 22px 4px }
.balance dl { display: flex; flex-wrap: wrap; gap: 4px 30px; margin: 0 0 8px }
.balance dt { display: flex; align-items: center; gap: 6px; font-size: .8rem; color: var(--faint-ink) }
.balance dd { margin: 0; font-size: 1.1rem; font-weight: 600; white-space: nowrap }
.balance dd small { font-weight: 400; color: var(--faint-ink) }
.balance .whole { margin-right: auto }
.balance dl div:not(.whole) dt::before { content: ""; width: 10px; height: 10px; border-radius: 3px; background: var(--fill) }
.balance .bar { display: flex; gap: 2px; height: 9px; border-radius: 5px; overflow: hidden }
.balance .bar span { min-width: 2px; background: var(--fill); transition: width .25s }
.balance .scaled { --fill: light-dark(#1d4e6b, #6fa9cc) }
.balance .weighed { --fill: light-dark(#7fb2cf, #3d6d8a) }
.balance .counted { --fill: #e5b13a }
.balance .unidentified { --fill: repeating-linear-gradient(135deg, var(--unidentified) 0 1.5px, transparent 1.5px 4px) }

.top-bar .tools { display: flex; align-items: center; gap: 4px; margin-left: auto; background: none }
.top-bar .haul-menu { min-width: 0; max-width: 18rem; flex-shrink: 1; background: #ffffff1c; color: inherit }
.top-bar .haul-menu span { overflow: hidden; text-overflow: ellipsis; white-space: nowrap }
.top-bar .new-haul { flex: none; background: #f2c14e; color: var(--navy); font-weight: 600 }
.top-bar :is(.haul-menu, .new-haul):hover { filter: brightness(1.1) }
.top-bar > button:focus-visible { outline-color: #fff }

.toasts { overflow-wrap: anywhere }

dialog.entry { width: min(31rem, 100vw - 20px); max-width: none }
.entry form { display: grid; grid-template-columns: minmax(0, 1fr); gap: 12px }
.entry h2 { margin: 0; font: 700 1.35rem var(--font-heading) }
.entry :is(input:not([type="checkbox"]), select) { width: 100%; min-width: 0 }
.entry footer { margin-top: 4px }
.entry footer .danger { margin-right: auto }
.entry .alert { margin: 0 }

.pair { display: grid; grid-template-columns: repeat(2, minmax(0, 1fr)); align-items: start; gap: 10px }
.pair.move { grid-template-columns: minmax(0, 1fr) minmax(0, 1fr) auto }
.pair.move > button { align-self: end }
:is(.place-field, .guest-field) > label { margin-bottom: 6px }

.hint { color: var(--faint-ink); font-size: 0.8rem }
.entry p.hint { margin: -6px 0 0 }
.preview b { color: var(--thread) }

.help .stack { --gap: 8px; font-size: 0.9rem }
.help h2 { outline: none }
.help h3 { margin: 6px 0 0; font-size: 0.95rem }
.help :is(p, p.hint, ul) { margin: 0 }
.help ul { padding-left: 22px; list-style: disc }
.help .guess { font-size: inherit }

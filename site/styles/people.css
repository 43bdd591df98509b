.name:hover strong { text-decoration: underline }
.names .lane .name[aria-current="true"] strong { color: var(--thread); font-weight: 700 }

.met {
  position: absolute;
  top: calc(50% - var(--bar-height) / 2 - 3px);
  height: calc(var(--bar-height) + 6px);
  min-width: 4px;
  border: 2px solid var(--thread);
  border-radius: 6px;
}

.met.is-guess { border: 2px dashed var(--guess) }

.relation::first-letter { text-transform: uppercase }
.meetings { margin: 0; padding: 0; list-style: none }
.meetings li { margin: 0; border-top: 1px solid var(--rule) }

.meeting { display: flex; align-items: center; gap: 10px; width: 100%; padding: 6px 4px; cursor: zoom-in; text-align: start }
.meeting:hover { background: var(--desk) }
.meeting > :nth-child(2) { flex: 1; min-width: 0; line-height: 1.25; overflow-wrap: anywhere }
.meeting strong { font-size: 0.88rem }
.meeting small { display: block; color: var(--faint-ink); font-size: 0.78rem }
.meeting > svg { flex: none; color: var(--faint-ink) }
.swatch { flex: none; width: 10px; height: 26px; border-radius: 4px; background: var(--place) }

.roll-call hgroup { margin-bottom: 10px }
.roll-call table { font-size: 0.85rem }
.roll-call :is(th, td) { padding-inline: 8px; white-space: normal }
.roll-call td { padding-block: 5px; line-height: 1.25 }
.roll-call small { display: block; color: var(--faint-ink); font-size: 0.75rem }

.events, .get-togethers { display: flex; flex-wrap: wrap; gap: 5px }
.get-togethers { margin-top: 10px; padding-top: 10px; border-top: 1px solid var(--rule) }

.chip-button {
  gap: 5px;
  height: auto;
  min-height: 0;
  padding: 4px 9px;
  border: 1px solid var(--rule);
  border-radius: 14px;
  background: none;
  box-shadow: none;
  font-size: 0.75rem;
  font-weight: 400;
  white-space: normal;
  overflow-wrap: anywhere;
}

.chip-button b { flex: none }
.chip-button.add { border-style: dashed; border-color: var(--faint-ink) }
.chip-button svg { width: 12px; height: 12px }
.chip-button:hover { background: var(--desk) }
.chip-button[aria-pressed="true"] { border-color: var(--thread); background: var(--thread); color: var(--paper) }

.story { margin-top: 12px; padding-top: 12px; border-top: 1px solid var(--rule) }
.panel article > header { display: flex; align-items: start; gap: 4px }
.panel hgroup { flex: 1; min-width: 0; margin: 0; overflow-wrap: anywhere }
.panel h2 { margin: 0; font: 700 1.35rem / 1.15 var(--font-heading) }
.panel hgroup p { margin: 1px 0 0; color: var(--faint-ink); font-size: 0.82rem }

.headline { margin: 8px 0; color: var(--thread); font: italic 600 1.05rem / 1.25 var(--font-heading); text-wrap: balance }
.headline:is(.is-lost, .is-waiting) { color: var(--ink) }
.aside { margin: 8px 0; color: var(--faint-ink); font-size: 0.85rem }

.spellings {
  margin-top: 10px;
  padding: 8px 10px;
  border: 1px solid var(--rule);
  border-radius: 8px;
  background: var(--desk);
  font-size: 0.8rem;
  overflow-wrap: anywhere;
}

.spellings :is(p, li) { margin: 0 }
.spellings ul { margin: 2px 0 6px; padding-left: 20px; list-style: disc }
.spellings > p { color: var(--faint-ink) }

/* The thread runs down the left of the list, with a knot at each person. */
.tellers { margin: 0 0 0 9px; padding: 0; list-style: none; overflow-wrap: anywhere }
.tellers li { position: relative; margin: 0; padding-left: 18px; border-left: 3px solid var(--thread) }
.tellers li:last-child { border-left-color: transparent }
.tellers li.is-guess { border-left: 3px dotted var(--guess) }

.teller { font-size: 0.92rem; line-height: 18px }
.teller small, .witness { color: var(--faint-ink); font-size: 0.78rem }
.witness { margin: 0 }

.teller::before {
  position: absolute;
  top: 0;
  left: -10px;
  width: 17px;
  height: 17px;
  border: 3px solid var(--thread);
  border-radius: 50%;
  background: var(--paper);
  content: "";
}

.teller:last-child::before { background: var(--thread) }
.handover { padding-block: 6px }

.handover-card {
  display: grid;
  grid-template-columns: auto 1fr auto;
  align-items: center;
  gap: 1px 8px;
  width: 100%;
  padding: 6px 9px;
  border: 1px solid var(--rule);
  border-radius: 8px;
  line-height: 1.3;
  text-align: start;
  white-space: normal;
}

.handover-card > :is(.ages, .guess) { grid-column: 1 / -1 }
.shared-years { font-size: 0.85rem; font-weight: 600 }
.ages { color: var(--faint-ink); font-size: 0.76rem; text-wrap: balance }

.step-number {
  display: grid;
  place-items: center;
  width: 19px;
  height: 19px;
  border-radius: 50%;
  background: var(--thread);
  color: var(--paper);
  font-size: 0.72rem;
  font-weight: 700;
}

.is-guess .step-number { background: var(--guess) }
.is-guess .handover-card { border: 1px dashed var(--guess) }

.guess { display: block; margin-top: 2px; color: var(--guess); font-size: 0.78rem }
.guess b { padding: 0 6px; border-radius: 8px; background: var(--guess); color: var(--paper); font-size: 0.72rem }

.settings {
  display: flex;
  flex-wrap: wrap;
  justify-content: space-between;
  gap: 6px 10px;
  margin-top: 12px;
  padding-top: 10px;
  border-top: 1px solid var(--rule);
}

.settings label { display: flex; align-items: center; gap: 6px; font-size: 0.78rem; font-weight: 400 }
.settings select { width: auto; min-width: 0 }

.plot .lane { scroll-margin-block: calc(var(--ruler-height) + 20px) 20px }
.life { transition: opacity 0.3s }
.is-bystander :is(.life, .gathering) { opacity: 0.5 }
.is-bearer .age { border-color: var(--thread); background: var(--thread); color: var(--paper) }

/* The thread runs along the foot of each bar, so that it doesn't cross out the place names. */
.thread {
  position: absolute;
  inset: 0;
  z-index: 2;
  width: 100%;
  height: 100%;
  overflow: visible;
  translate: 0 calc(var(--bar-height) / 2);
  pointer-events: none;
}

.thread-piece { --rows: 1; position: absolute; inset: 0; overflow: clip }

.thread line { stroke: var(--thread); stroke-linecap: round; stroke-width: 3px; vector-effect: non-scaling-stroke }
.thread .is-guess { stroke: var(--guess); stroke-dasharray: 1 6 }

.shared, .fringe {
  --tone: var(--thread);
  position: absolute;
  top: calc((var(--first-row) + 0.5) / var(--rows) * 100% - var(--bar-height) / 2 - 3px);
  height: calc((var(--last-row) - var(--first-row)) / var(--rows) * 100% + var(--bar-height) + 7px);
  min-width: 3px;
  border: 1px solid color-mix(in srgb, var(--tone) 55%, transparent);
  border-radius: 5px;
  background: color-mix(in srgb, var(--tone) 9%, transparent);
}

.fringe { border: 0; opacity: 0.5 }
.shared.is-guess { --tone: var(--guess); border: 1.5px dashed var(--guess) }

/* A knot hangs in the gap under its teller's bar. In a narrow gap it shrinks, and then moves up. */
.knot {
  --row-height: 100% / var(--rows);
  --size: clamp(14px, var(--row-height) - var(--bar-height) + 4px, 22px);
  --room: var(--row-height) - (var(--bar-height) + var(--size)) / 2 - 0.5px;
  --drop: min(var(--row-height) / 2, var(--bar-height) + 2px, var(--room));
  position: absolute;
  top: min((var(--row) + 0.5) * var(--row-height) + var(--drop), 100% - var(--size) / 2);
  z-index: 4;
  width: auto;
  min-width: auto;
  height: var(--size);
  min-height: 0;
  aspect-ratio: 1;
  padding: 0 2px;
  translate: -50% -50%;
  border: 1px solid var(--paper);
  border-radius: 11px;
  line-height: 1;
  cursor: zoom-in;
}

/* However small it's drawn, it's as easy to press. */
.knot::after { position: absolute; inset: calc(50% - 11px); content: "" }

.thread-piece .knot { --size: 14px }
.knot.is-above-listener { --drop: var(--row-height) / 2 }
.knot.is-by-tag { translate: calc(-100% - 30px) -50% }
.knot.is-guess { background: var(--guess) }

.pin {
  position: absolute;
  top: 2px;
  left: var(--narrow);
  display: block;
  width: 15px;
  height: 24px;
  min-height: 0;
  padding: 0;
  translate: -50%;
  color: var(--faint-ink);
  font-size: 0.85rem;
  line-height: 24px;
  text-align: center;
}

@container ruler (width >= 340px) { .pin { left: var(--medium) } }
@container ruler (width >= 600px) { .pin { left: var(--wide) } }

.pin[aria-pressed="true"] { z-index: 1; display: flex; justify-content: center; background: none; color: var(--thread); font-size: 1.35rem }

.handover-card { cursor: zoom-in }
.handover-card > svg { color: var(--faint-ink) }
.handover-card:hover, .handover-card[aria-current="true"] { border-color: var(--thread); background: var(--desk) }

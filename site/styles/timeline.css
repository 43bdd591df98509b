.timeline {
  --ruler-height: 50px;
  --bar-height: 18px;
  --flag-width: 50px;
  --names-width: 178px;
  --least-row-height: 32px;
  display: flex;
  flex: 1;
  flex-direction: column;
  min-width: 0;
  overflow: hidden;
  border: 1px solid var(--rule);
  border-radius: 12px;
  background: var(--paper);
}

.chart {
  display: grid;
  flex: 1;
  grid-template:
    minmax(calc(var(--ruler-height) + var(--rows) * var(--least-row-height)), 1fr) /
    var(--names-width) 1fr;
  min-height: 0;
  overflow: hidden auto;
}

.names, .plot { display: flex; flex-direction: column; min-width: 0 }
.names { border-right: 1px solid var(--rule) }
.plot { position: relative; overflow-x: clip; user-select: none }

/* The rows share the height that there is, between a least and a most. */
.lanes {
  position: relative;
  display: grid;
  flex: 1;
  grid-auto-rows: minmax(0, 1fr);
  grid-template-columns: minmax(0, 1fr);
  max-height: calc(var(--rows) * 60px);
  margin: 0;
  padding: 0;
  list-style: none;
}

.lane { position: relative; margin: 0 }

.corner, .ruler {
  position: sticky;
  top: 0;
  z-index: 5;
  flex: none;
  height: var(--ruler-height);
  border-bottom: 1px solid var(--rule);
  background: var(--paper);
}

/* A year that the cursor's flag would cut shrinks to nothing. */
.tick {
  --from-flag: max(var(--at) * 1cqw - var(--flag-at), var(--flag-at) - var(--at) * 1cqw);
  position: absolute;
  bottom: 2px;
  left: calc(var(--at) * 1%);
  translate: -50%;
  color: var(--faint-ink);
  font-size: clamp(0px, (var(--from-flag) - var(--flag-width) / 2 - 0.9rem) * 1e6, 0.75rem);
}

.gridline { position: absolute; inset-block: 0; border-left: 1px solid var(--rule); opacity: 0.6 }

.name {
  display: flex;
  flex-direction: column;
  align-items: stretch;
  justify-content: center;
  gap: 0;
  width: 100%;
  height: 100%;
  min-height: 0;
  padding: 0 6px 0 10px;
  line-height: 1.15;
  text-align: start;
}

.name > * { overflow: hidden; text-overflow: ellipsis; white-space: nowrap }
.name strong { font-size: 0.82rem; font-weight: 600 }
.name small { color: var(--faint-ink); font-size: 0.7rem }

.home, .vague { position: absolute; top: calc(50% - var(--bar-height) / 2); height: var(--bar-height) }

.home {
  min-width: 2px;
  overflow: hidden;
  background: var(--place, var(--rule));
  font-size: 0.7rem;
  line-height: var(--bar-height);
  text-align: center;
  white-space: nowrap;
}

.place { position: absolute; inset: 0; z-index: 1; container-type: inline-size; overflow: hidden; text-overflow: ellipsis }

/* Here 100% is the home's width, and --unit is a hundredth of the timeline's. */
.place.is-by-tag {
  --unit: 100% / var(--width);
  --tag: clamp(25px, var(--tag-at) * var(--unit), 100 * var(--unit) - 25px) - var(--start) * var(--unit);
  --reach: max(14px, 8px + var(--tag-letters) * 3.7px);
}

.place.is-after-tag { left: max(0px, var(--tag) + var(--reach)) }
.place.is-by-tag:not(.is-after-tag) { right: max(0px, 100% - (var(--tag)) + var(--reach)) }

.home.is-first { border-start-start-radius: 5px; border-end-start-radius: 5px }
.home.is-last { border-start-end-radius: 5px; border-end-end-radius: 5px }
@container (width < 34px) { .home span { display: none } }
@container (width > 190px) { .home span { display: block; padding-left: 34px; text-align: start } }

.vague {
  background: repeating-linear-gradient(120deg, var(--paper) 0 2.5px, transparent 2.5px 5px);
  opacity: 0.85;
}

/* Get-togethers sit on the top edge of a bar, clear of its place names and of the thread. */
.gathering { position: absolute; top: calc(50% - var(--bar-height) / 2 - 4px); z-index: 1; height: 6px }

/* Where the years are too close for their dots to show, the line that joins them still does. */
.gathering.yearly {
  background:
    radial-gradient(circle closest-side, var(--ink) 85%, transparent) 0 0 / calc(100% / var(--count)) 100%,
    linear-gradient(var(--faint-ink) 0 0) center / calc(100% - 100% / var(--count)) 2px no-repeat;
}

.gathering.one-off { z-index: 2; background: linear-gradient(var(--faint-ink) 0 0) center / 100% 1px no-repeat }

.gathering.one-off::after {
  position: absolute;
  top: 50%;
  left: 50%;
  width: 8px;
  height: 8px;
  translate: -50% -50%;
  rotate: 45deg;
  border: 1px solid var(--paper);
  background: var(--ink);
  content: "";
}

.overview {
  display: grid;
  grid-template-columns: var(--names-width) minmax(0, 1fr);
  align-items: center;
  border-top: 1px solid var(--rule);
}

.years-shown { margin: 0; padding-left: 14px; color: var(--faint-ink); font-size: 0.78rem }
.overview svg { width: 100%; height: 34px; cursor: grab; fill: var(--faint-ink); touch-action: none }
.overview rect { fill-opacity: 0.45 }

.overview .window {
  fill: var(--guess);
  fill-opacity: 0.1;
  stroke: var(--faint-ink);
  vector-effect: non-scaling-stroke;
}

.corner { display: flex; align-items: center; gap: 6px; padding-left: 14px; color: var(--faint-ink); font-size: 0.72rem }

.key-stripes {
  flex: none;
  width: 26px;
  height: 12px;
  border-radius: 3px;
  background: repeating-linear-gradient(120deg, transparent 0 2.5px, var(--faint-ink) 2.5px 5px);
  opacity: 0.6;
}

.timeline:has(.nudge) .chart { --least-row-height: 48px; flex: none }

.nudge {
  display: grid;
  flex: 1;
  place-content: center;
  justify-items: center;
  gap: 12px;
  padding: 20px;
  border-top: 1px solid var(--rule);
  text-align: center;
}

.nudge p { margin: 0; font: italic 1.2rem var(--font-heading) }

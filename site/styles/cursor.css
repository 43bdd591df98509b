.toolbar {
  display: flex;
  flex-wrap: wrap;
  align-items: center;
  gap: 4px 10px;
  padding: 7px 10px;
  border-bottom: 1px solid var(--rule);
}

.moment { display: flex; flex: 1; align-items: center; gap: 12px; min-width: 0 }
.moment input { flex: none; width: 11.5rem; font: 600 1.1rem var(--font-heading) }
.moment p { margin: 0; font-size: 0.875rem; line-height: 1.2 }
.headcount { color: var(--faint-ink) }

.plot { cursor: ew-resize; outline: none; touch-action: pan-y }

.ruler {
  --flag-at: clamp(var(--flag-width) / 2, var(--across) * 1cqw, 100cqw - var(--flag-width) / 2);
  container: ruler / inline-size;
}

.flag {
  position: absolute;
  bottom: 0;
  left: var(--flag-at);
  z-index: 2;
  width: var(--flag-width);
  translate: -50%;
  border-radius: 7px;
  background: var(--ink);
  color: var(--paper);
  font-size: 0.8rem;
  font-weight: 700;
  line-height: 23px;
  text-align: center;
}

.flag.is-away { opacity: 0.45 }

.cursor-line { position: absolute; inset-block: 0; z-index: 1; width: 2px; translate: -50%; background: var(--ink) }

.age {
  position: absolute;
  top: 50%;
  left: clamp(25px, var(--across), 100% - 25px);
  z-index: 4;
  min-width: 26px;
  padding: 0 6px;
  translate: -50% -50%;
  border: 1.5px solid var(--ink);
  border-radius: 10px;
  background: var(--paper);
  font-size: 0.75rem;
  font-weight: 700;
  line-height: 17px;
  text-align: center;
  white-space: nowrap;
}

.age.is-maybe { border-style: dashed; color: var(--faint-ink) }

/* The names of those who were alive stand out. */
.names .lane { border-left: 4px solid transparent; transition: background-color 0.15s }
.names [data-presence="alive"] { border-left-color: var(--ink); background: var(--desk) }
.names [data-presence="maybe"] { border-left: 4px dotted var(--faint-ink) }
.names :is([data-presence="unborn"], [data-presence="gone"]) strong { color: var(--faint-ink); font-weight: 400 }

.toolbar .zoomable-buttons { position: static }
.toolbar .zoomable-buttons button { background: var(--desk); color: var(--ink) }

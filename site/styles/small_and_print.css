@media (width < 1120px) {
  .masthead hgroup { flex-direction: column; gap: 0 }
}

/* A school laptop's window is short, so each name shares one line with its relation. */
@media screen and (width >= 1120px) and (height < 780px) {
  .timeline { --names-width: 250px; --least-row-height: 22px; --bar-height: 16px }
  .name { flex-direction: row; align-items: center; justify-content: start; gap: 6px }
  .name strong { flex: none; max-width: 70% }
}

/* On a narrow screen the story goes under the timeline, and the whole page scrolls. */
@media screen and (width < 860px) {
  .page { height: auto }
  .page > main { flex-direction: column; gap: 10px; padding: 0 8px 16px }
  .masthead { gap: 6px; padding: 10px 8px }
  .masthead hgroup { flex-basis: 100%; padding-left: 4px }
  .masthead .segmented { margin-right: auto }
  .timeline { flex: none; max-height: 88dvh }
  .chart { flex: auto }
  .panel { width: auto }
}

@media screen and (width < 560px) {
  .timeline { --names-width: 124px; --flag-width: 40px }
  .tick.minor, .masthead .primary .words { display: none }
  .name { padding-inline: 5px 2px }
  .name strong { font-size: 0.76rem }
  .name small { font-size: 0.64rem }
  .corner, .years-shown { padding-left: 8px; font-size: 0.68rem }
  .key-stripes { width: 16px }
  .toolbar { align-items: start }
  .moment { flex-direction: column; align-items: start; gap: 3px }
}

/* A printout has the timeline and then whatever the panel shows, with none of the controls. */
@media print {
  body { background: none }
  .page, .page > main, .timeline { display: block; height: auto; print-color-adjust: exact }
  .page > main { padding: 0 }
  .chart { grid-template-rows: auto; overflow: visible }

  /* A name and its life are as tall as each other and can't be split, so they change sheets together. */
  .names, .plot, .lanes { display: block; max-height: none }
  .lane { height: var(--least-row-height); break-inside: avoid; contain: size }

  .corner, .ruler { position: relative }
  .panel { width: auto; margin-top: 12px; padding-top: 12px; overflow: visible }
  .story { margin: 0; padding: 0; border: 0 }
  .tellers li { break-inside: avoid }

  .masthead > :not(hgroup), .zoomable-buttons, .overview, .nudge, .events, .get-togethers, .settings,
  [role="tablist"], .panel header button, .panel button > svg {
    display: none !important;
  }
}

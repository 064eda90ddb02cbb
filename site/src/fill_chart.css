/* One is pale and the other dark, so they differ for someone who can't tell red from green. */
.chart, .nights, .legend {
  --space: light-dark(#a9dfbf, #1f6b47);
  --full: light-dark(#c2372b, #ff8a7d);
  print-color-adjust: exact;
}

.chart { display: flex; gap: 3px }
.hour { display: grid; grid-template-columns: minmax(0, 1fr); flex: 1; gap: 2px; min-width: 0 }
.label, .count { display: flex; justify-content: center; color: var(--muted-foreground); font-size: 0.72rem }
.count { min-height: 1.5em; color: var(--foreground); font-variant-numeric: tabular-nums }

.column { position: relative; height: 3.25rem; overflow: hidden; border-radius: 4px; background: var(--space) }
.column.unknown { border: 1px dashed var(--border); background: none }
.column:not(.unknown)::after {
  position: absolute;
  inset: 50% 0 auto;
  border-top: 1px dashed light-dark(#0006, #0009);
  content: "";
}

.filled { position: absolute; inset: auto 0 0; background: var(--full) }
.large .column { height: 12rem }

.has-arrival .hour:not(.arrival) .column { opacity: 0.45 }
.arrival .column { outline: 2px solid var(--foreground); outline-offset: 1px }
.arrival .label { color: var(--foreground); font-weight: 700 }

/* With many hours on a phone, there's only room for every other label, and for no counts. */
@media (max-width: 40rem) {
  .count { font-size: 0.6rem }
  .nights .night { gap: 1px }
  .chart:has(.hour:nth-child(13)) .count { display: none }
  .chart:has(.hour:nth-child(13)) .hour:nth-child(even) .label,
  .night .label:nth-child(odd) { visibility: hidden }
}

.nights { display: grid; grid-template-columns: minmax(0, 1fr); gap: 3px }
.night { display: flex; align-items: center; gap: 3px }
.night > * { flex: 1; min-width: 0 }
.night > .label { border: 1px solid transparent }
.night > .date { flex: 0 0 5.5rem; font-size: 0.8rem; white-space: nowrap }

.square { display: grid; place-items: center; height: 1.3rem; border: 1px dashed var(--border); border-radius: 3px }
.square.space { border-color: transparent; background: var(--space) }
.square.full { border-color: transparent; background: var(--full); color: var(--background) }
.attended::after { width: 6px; height: 6px; border-radius: 50%; background: currentColor; content: "" }

.legend { display: flex; flex-wrap: wrap; gap: 0.25rem 1rem; padding: 0; color: var(--muted-foreground); font-size: 0.85rem }
.legend li { display: flex; align-items: center; gap: 0.4rem; margin: 0 }
.legend .square { width: 1rem; height: 1rem }

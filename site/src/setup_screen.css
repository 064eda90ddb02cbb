.route { margin-block: 0; padding: 0; list-style: none }
.route > li { margin: 0 }

.leg {
  --gap: 0.5rem;
  min-height: 3.25rem;
  margin-inline-start: 1.5rem;
  padding-inline-start: 1.75rem;
  background: var(--road);
}

.minutes { font-weight: 600 }

.lot { display: flex; flex-wrap: wrap; align-items: center; gap: 0.75rem 1.5rem; padding: 1rem 1.25rem }
.about { flex: 1 1 15rem; min-width: 0; overflow-wrap: anywhere }
.about h2 { display: inline; margin-inline-end: 0.5rem; font-size: 1.1rem }
.about p { margin-block: 0.15rem 0; font-size: 0.9rem }
.attendants { flex: 1 1 11rem; max-width: 24rem }

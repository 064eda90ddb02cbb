.route { margin-block: 0; padding: 0; list-style: none }
.route > li { margin: 0 }

/* The road runs down the side, with a dashed line along its middle. */
.leg {
  --gap: 0.5rem;
  min-height: 3.25rem;
  margin-inline-start: 1.5rem;
  padding-inline-start: 1.75rem;
  background:
    repeating-linear-gradient(#f5c518 0 8px, transparent 8px 15px) 7px 2px / 2px 100% no-repeat,
    linear-gradient(#3d4146 0 0) 0 0 / 16px 100% no-repeat;
}

.minutes { font-weight: 600 }

.lot { display: flex; flex-wrap: wrap; align-items: center; gap: 0.75rem 1.5rem; padding: 1rem 1.25rem }
.about { flex: 1 1 15rem; min-width: 0; overflow-wrap: anywhere }
.about h2 { display: inline; margin-inline-end: 0.5rem; font-size: 1.1rem }
.about p { font-size: 0.9rem }
.attendants { flex: 1 1 11rem; max-width: 24rem }

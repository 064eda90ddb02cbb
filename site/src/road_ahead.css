h2 { margin-top: 1rem }
.road { padding: 0; list-style: none }

li { display: grid; grid-template-columns: 4.4rem 2rem 1fr; column-gap: 0.6rem; margin: 0 }
.time, .place { padding-block: 0.6rem }
.time { font-size: 0.92rem; font-variant-numeric: tabular-nums; font-weight: 600; text-align: end }

/* Each row draws its own piece of the road, with its marker on top. */
.pin { position: relative; background: var(--road); background-origin: content-box; padding-inline-start: calc(1rem - 8px) }
.stop .pin::after, .pin :global(svg) {
  position: absolute;
  top: 0.55rem;
  left: 0.2rem;
  box-sizing: border-box;
  width: 1.6rem;
  height: 1.6rem;
  border: 3px solid var(--background);
  border-radius: 50%;
  background: var(--tone, var(--input));
  content: "";
}

.pin :global(svg) { top: 0.35rem; left: 0; width: 2rem; height: 2rem; padding: 4px; border-width: 2px; color: var(--background) }

.start, .limit { --tone: var(--foreground); font-weight: 600 }
.break { --tone: var(--foreground) }
.promising { --tone: var(--success) }
.even, .limit { --tone: var(--warning) }
.poor { --tone: var(--destructive) }
.limit, .chances strong { color: var(--tone, var(--muted-foreground)) }
.unusable { color: var(--muted-foreground) }
.unusable .pin { opacity: 0.35 }

.place { display: flex; flex-wrap: wrap; justify-content: space-between; gap: 0.2rem 1rem; min-width: 0; overflow-wrap: anywhere }
li:not(:last-child) .place { border-bottom: 1px solid var(--border) }
.place a { margin-inline-end: 0.5rem; color: inherit; font-weight: 600 }
.place small { display: block; color: var(--muted-foreground) }
.place :global(.latest) { font-size: 0.8rem }
.chances { width: 15rem }

.tag { padding: 0.1rem 0.5rem; border-radius: 4px; background: var(--sign-blue); color: white; font-size: 0.8rem; font-weight: 700; white-space: nowrap }
.aim { background: var(--sign-green) }

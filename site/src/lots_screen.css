.lots { padding: 0; list-style: none }
.lots > li { margin: 0 }

.drive {
  margin-block: 0;
  margin-inline-start: 1.5rem;
  padding: 0.35rem 0 0.35rem 1.75rem;
  background: var(--road);
  color: var(--muted-foreground);
  font-size: 0.85rem;
}

.lot {
  margin: 0;
  display: grid;
  grid-template-columns: repeat(auto-fit, minmax(min(19rem, 100%), 1fr));
  align-items: center;
  gap: 0.75rem 2rem;
  padding: 0.9rem 1.25rem;
}

.about > * { margin-block: 0.15rem }
.about { overflow-wrap: anywhere }
.about h2 { font-size: 1.1rem }
.about .muted { font-size: 0.85rem }

.plan { display: grid; gap: 1.25rem; align-items: start }
.plan > * { min-width: 0 }

@media (min-width: 56rem) {
  .plan { grid-template-columns: 19rem 1fr }
  .trip { position: sticky; top: 4.5rem }
}

/* In a low window, a card that stayed put would keep a break's fields out of sight. */
@media (max-height: 44rem) { .trip:has(:global([aria-expanded=true])) { position: static } }

.trip { --gap: 0.85rem }
.trip .segmented { display: flex; width: 100% }
.trip .segmented > button { flex: 1 }
.trip input { width: 100% }

.with-extra { display: grid; grid-template-columns: 1fr 5.75rem; align-items: end; gap: 0.5rem }
output { padding-block: 0.3rem; font-weight: 600; text-align: end; white-space: nowrap }

.prompt { align-content: center; min-height: 21.5rem; border-radius: var(--radius); background: var(--muted) }
.prompt > :global(svg) { width: 3rem; height: 3rem; color: var(--primary-text) }
.prompt p { max-width: 26rem }

/* A plan for another trip is hidden, but only after a moment, so that a quick reply doesn't flicker. */
.answer { position: relative }
.answer[aria-busy=true] > :global(:not(.updating)) { visibility: hidden; transition: visibility 0s 0.3s }
.updating { position: absolute; inset: 3rem 0 auto; max-width: none; text-align: center; animation: appear 0.15s 0.3s both }
@keyframes appear { from { opacity: 0 } }

.signs { display: grid; grid-template-columns: repeat(auto-fit, minmax(min(21rem, 100%), 1fr)); align-items: start; gap: 1.25rem }
article { display: grid; gap: 0.6rem }
article > *, .sign > * { margin-block: 0 }

.sign { display: grid; gap: 0.2rem; overflow-wrap: anywhere }
.sign h2 { font-size: 1.6rem; line-height: 1.15 }
.sign a { color: inherit; text-decoration: none }
.sign a:hover { text-decoration: underline }
.fallback .sign { --sign: var(--sign-blue) }

.caution { --sign: #ffcc1a; --sign-ink: #16181b; gap: 0.5rem }

.role, dt { font-size: 0.78rem; font-weight: 700; letter-spacing: 0.06em; text-transform: uppercase }
.note { font-size: 0.9rem }

.sign dl { display: flex; flex-wrap: wrap; justify-content: space-between; gap: 0.5rem 1rem; margin-top: 0.6rem; padding-top: 0.7rem; border-top: 2px solid #fff8 }
dt { color: #fffc }
dd { margin: 0; color: white; font-size: 1.05rem; font-weight: 700; white-space: nowrap }

.figures p { margin: 0; font-weight: 600 }
figure { margin-inline: 0 }
figcaption { margin-top: 0.2rem; color: var(--muted-foreground); font-size: 0.8rem }
.caution-line { display: flex; gap: 0.5rem; font-size: 0.92rem }
.caution-line :global(svg) { flex: none; margin-top: 0.2em }

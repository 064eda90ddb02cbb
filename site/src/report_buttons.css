.sightings { display: grid; grid-template-columns: repeat(auto-fit, minmax(8.75rem, 1fr)); gap: 0.75rem }

button {
  height: auto;
  min-height: 4.25rem;
  border: 0;
  color: white;
  font-size: 1.15rem;
  font-weight: 700;
}

button:hover:enabled { filter: brightness(1.12) }
.space { background: var(--sign-green) }
.full { background: var(--sign-red) }

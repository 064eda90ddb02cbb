.zone { display: grid; gap: 0.4rem }
.zone :global(input) { width: 100% }

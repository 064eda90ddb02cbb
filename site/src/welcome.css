.welcome {
  display: grid;
  grid-template-columns: repeat(auto-fit, minmax(min(20rem, 100%), 1fr));
  align-content: center;
  align-items: center;
  gap: 2rem;
  max-width: 58rem;
  min-height: 100dvh;
  margin-inline: auto;
  padding: 1rem;
}

.sign { padding: clamp(1.75rem, 5vw, 3rem); font-size: 1.25rem }
h1 { font-size: clamp(2rem, 6vw, 2.75rem); line-height: 1.05 }
.how { font-size: 1rem; opacity: 0.9 }

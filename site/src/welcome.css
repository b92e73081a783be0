.welcome {
  display: grid;
  grid-template-columns: repeat(auto-fit, minmax(min(20rem, 100%), 1fr));
  place-content: center;
  align-items: center;
  gap: 2rem 4rem;
  max-width: 62rem;
  min-height: 100dvh;
  margin-inline: auto;
  padding: 1.5rem;
}

h1 { font-size: clamp(2.5rem, 8vw, 4rem); line-height: 1 }
.lead { font-size: 1.2rem; color: var(--muted-foreground) }
.example { margin-top: 1rem; rotate: -1.5deg }

.welcome {
  display: grid;
  grid-template-columns: repeat(auto-fit, minmax(min(100%, 21rem), 1fr));
  gap: 2.5rem 4rem;
  align-content: center;
  align-items: center;
  min-height: 100dvh;
  max-width: 62rem;
  margin-inline: auto;
  padding: 2rem 1.25rem;
}
.brand { display: flex; gap: 0.5rem; align-items: center; color: var(--primary-text); font-weight: 600 }
h1 { font-size: clamp(2.2rem, 5vw, 3.4rem); line-height: 1.08 }
.lead { font-size: 1.125rem; color: var(--muted-foreground) }
.steps { display: flex; gap: 0.6rem; align-items: end; margin-top: 1rem }
.steps div { display: grid; gap: 0.6rem }
.steps span { width: 1.4rem; height: 1.4rem; border-radius: 50%; background: var(--primary) }
.steps div:nth-child(n + 3) { opacity: 0.75 }
.steps div:nth-child(n + 5) { opacity: 0.5 }
.steps div:nth-child(n + 7) { opacity: 0.3 }

.help { width: min(50rem, 94vw) }
h3 { margin: 0 0 0.2rem; color: var(--gold); font-size: 1.25rem }

.rules {
  display: grid;
  grid-template-columns: repeat(auto-fit, minmax(16rem, 1fr));
  gap: 1rem 2rem;
  margin-block: 1rem;
}

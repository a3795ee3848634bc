.lobby { display: grid; justify-items: center; gap: 0.6rem; padding: 1.25rem; text-align: center }
h2 { font-size: clamp(1.3rem, 3vw, 1.9rem) }
p { max-width: 38rem; color: #fdf3dfc8 }

.rivals {
  display: grid;
  grid-template-columns: repeat(4, 1fr);
  gap: 0.75rem;
  width: min(100%, 58rem);
  margin-top: 0.5rem;
}

.rival {
  display: grid;
  justify-content: center;
  gap: 0.15rem;
  padding: 0.8rem 0.5rem;
  border: 2px solid #ffc24760;
  border-radius: 0.75rem;
  background: #ffffff0a;
  text-align: center;
  transition: translate 0.15s, border-color 0.15s;
}

.rival:hover { translate: 0 -3px; border-color: var(--gold) }

.rival small {
  color: var(--teal);
  font-size: 0.7rem;
  font-weight: bold;
  letter-spacing: 0.12em;
  text-transform: uppercase;
}

.rival strong { color: var(--gold); font: bold 1.4rem var(--font-heading) }
.rival span { font-size: 0.85rem }

@media (max-width: 44rem) {
  .lobby { padding: 1rem 0.6rem }
  .rivals { grid-template-columns: 1fr 1fr }
}

.review { width: min(46rem, 94vw) }
h3 { margin: 0; color: var(--side); font-size: 1.15rem }
small { color: var(--faint) }
ol { margin: 0; padding: 0; list-style: none }

li {
  display: flex;
  flex-wrap: wrap;
  align-items: center;
  gap: 0.4rem 1rem;
  margin: 0;
  padding-block: 0.6rem;
  border-top: 1px solid var(--divider);
}

li > :first-child { flex: 1 1 18rem }

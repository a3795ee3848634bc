.review { width: min(46rem, 94vw); max-width: none; background: var(--panel); color: var(--cream) }
.top { display: flex; justify-content: space-between; align-items: center; margin-bottom: 0.5rem }
h2 { font-size: 1.7rem }
h3 { margin: 0; color: var(--side); font-size: 1.15rem }
small { color: var(--faint) }
ol { margin: 0; padding: 0; list-style: none }

li {
  display: flex;
  flex-wrap: wrap;
  align-items: center;
  gap: 0.4rem 1rem;
  margin: 0;
  padding-block: 0.6rem;
  border-top: 1px solid var(--divider);
}

li > :first-child { flex: 1 1 18rem }

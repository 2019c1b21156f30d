/* Ranking */
.ranking-board { display: grid; gap: 1.5rem 2rem; align-items: start }
.ranking { display: grid; gap: 0.75rem }
.ranking h2 { margin: 0; font-size: 1.125rem }

.ranking-heading {
  display: flex;
  flex-wrap: wrap;
  align-items: center;
  justify-content: space-between;
  gap: 0.5rem;
}

.ranking .empty { padding: 1.25rem 1rem }
.on-hold { display: grid; gap: 0.5rem }
.choice, .ranking-floor { display: flex; flex: 1; align-items: center; gap: 0.625rem; min-width: 0 }

.choice > div, .ranking-floor > div {
  display: grid;
  flex: 1;
  min-width: 0;
  line-height: 1.3;
  overflow-wrap: anywhere;
}

.ranking-floor {
  padding: 0.625rem 0.75rem;
  border-radius: var(--radius);
  background: var(--wood);
  color: var(--ink-on-wood);
}

.ranking-floor svg { width: 1.375rem; height: 1.375rem }

@media (min-width: 56rem) {
  .ranking-board { grid-template-columns: 1fr 20rem }

  .ranking {
    position: sticky;
    top: 4.5rem;
    order: 1;
    max-height: calc(100dvh - 5.5rem);
    overflow-y: auto;
  }
}

/* The floor, and a desk's tile */
.floor { display: grid; gap: 1.5rem; align-content: start; min-width: 0 }
.floor-filters { display: flex; flex-wrap: wrap; align-items: center; gap: 0.375rem }
.floor-filters input { flex: 0 1 15rem; width: auto; margin-inline-end: 0.375rem }
.floor-filters button { border-radius: 2rem }

.floor-filters [aria-pressed=true] {
  background: var(--primary);
  border-color: var(--primary);
  color: var(--primary-foreground);
}

.area h2 { margin: 0 0 0.625rem; font-size: 1rem }

.area ul {
  display: grid;
  grid-template-columns: repeat(auto-fill, minmax(9.5rem, 1fr));
  gap: 0.75rem;
  margin: 0;
  padding: 0;
  list-style: none;
}

.area li { display: grid; margin: 0; min-width: 0 }

.desk {
  position: relative;
  display: flex;
  flex-direction: column;
  align-items: stretch;
  justify-content: start;
  gap: 0;
  min-width: 0;
  height: auto;
  padding: 0;
  border: 1px solid var(--wood-edge);
  border-radius: var(--radius);
  background: var(--card);
  text-align: start;
  font-weight: normal;
  white-space: normal;
}

button.desk:hover { border-color: var(--primary); box-shadow: 0 2px 8px rgb(0 0 0 / 0.1) }

.desk-top {
  display: flex;
  flex-wrap: wrap;
  align-items: center;
  justify-content: space-between;
  gap: 0.125rem 0.5rem;
  padding: 0.5rem 0.625rem;
  border-radius: calc(var(--radius) - 1px) calc(var(--radius) - 1px) 0 0;
  background: var(--wood);
  color: var(--ink-on-wood);
}

.desk-name { font-weight: 700; overflow-wrap: anywhere }
.desk-features, .desk-features span { display: flex; gap: 0.25rem }
.desk-features svg { width: 0.9375rem; height: 0.9375rem }

.desk-owner {
  display: flex;
  align-items: center;
  gap: 0.5rem;
  padding: 0.5rem 0.625rem;
  font-size: 0.875rem;
  line-height: 1.2;
}

.desk-owner-name { min-width: 0; overflow-wrap: anywhere }
.desk-owner .avatar, .empty-chair { flex: none; width: 1.75rem; height: 1.75rem }
.empty-chair { border: 1.5px dashed var(--input); border-radius: 50% }
.desk:has(.mine) { border-color: var(--foreground); box-shadow: 0 0 0 1px var(--foreground) }

.desk-note {
  padding: 0 0.625rem 0.5rem;
  color: var(--muted-foreground);
  line-height: 1.3;
  overflow-wrap: anywhere;
}

.desk:has(.empty-chair) { border-style: dashed }
.desk:has(> .muted) { background: none }
.desk:has(> .muted) .desk-top { background: none; color: var(--muted-foreground) }
.on-offer { color: var(--primary-text); font-weight: 600 }
.on-offer .empty-chair { border-color: currentColor }
.desk:has(.on-offer) { border-color: var(--primary-text) }
.desk[aria-pressed=true] { border-color: var(--primary); box-shadow: 0 0 0 1px var(--primary) }
.desk[aria-pressed=true] .desk-top { background: var(--primary); color: var(--primary-foreground) }

.desk-tag {
  position: absolute;
  inset: auto -0.375rem -0.5rem auto;
  padding: 0 0.5rem;
  border-radius: 1rem;
  background: var(--foreground);
  color: var(--background);
  font-size: 0.75rem;
  font-weight: 600;
  line-height: 1.25rem;
}

.rank {
  display: grid;
  flex: none;
  place-items: center;
  min-width: 1.625rem;
  height: 1.625rem;
  border-radius: 1rem;
  background: var(--primary);
  color: var(--primary-foreground);
  font-size: 0.8125rem;
  font-weight: 700;
}

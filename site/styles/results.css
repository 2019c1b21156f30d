/* Results */
.results-top {
  display: grid;
  grid-template-columns: repeat(auto-fit, minmax(min(24rem, 100%), 1fr));
  align-items: center;
  gap: 1.5rem 2.5rem;
}

.results-top .stats { grid-template-columns: repeat(3, auto) }
.results-top .stats:has(> :nth-child(4)) { grid-template-columns: repeat(4, auto) }

.outcome {
  display: grid;
  gap: 0.375rem;
  padding: 1.25rem 1.5rem;
  border-radius: calc(var(--radius) * 1.5);
  background: var(--wood);
  color: var(--ink-on-wood);
}

.outcome.is-better { background: var(--primary); color: var(--primary-foreground) }
.outcome h2 { margin: 0; color: inherit; font-size: 1.375rem }
.outcome details { --muted-foreground: currentColor; padding: 0; border: 0; font-size: 0.875rem }

.outcome summary {
  display: flex;
  justify-content: start;
  align-items: center;
  gap: 0.375rem;
  padding: 0.25rem 0;
  color: inherit;
  font-weight: normal;
}

.outcome li::marker { color: inherit }

.next-move {
  position: sticky;
  top: 4rem;
  z-index: 1;
  display: grid;
  grid-template-columns: 1fr auto;
  align-items: center;
  gap: 0.75rem 1rem;
  box-shadow: 0 4px 16px rgb(0 0 0 / 0.07);
}

.next-move.is-mine {
  border-color: var(--primary);
  box-shadow: 0 0 0 1px var(--primary), 0 4px 16px rgb(0 0 0 / 0.07);
}

.next-move > div { display: grid }
.next-move small { color: var(--muted-foreground) }
.next-move strong { font-size: 1.125rem; line-height: 1.3 }
.next-move progress { grid-column: 1 / -1; width: 100% }

.move-group {
  display: grid;
  grid-template-columns: 13.5rem 1fr;
  grid-template-rows: auto 1fr;
  gap: 0.5rem 2.5rem;
  break-inside: avoid;
}

.move-group-heading { padding-inline: 0.625rem; display: flex; align-items: center; gap: 0.75rem }
.move-group h2 { margin: 0; font-size: 1.125rem }
.move-group ol { margin: 0; padding: 0; list-style: none }

.move-group li {
  display: grid;
  grid-template-columns: auto minmax(7rem, 15rem) minmax(10rem, 1fr) 5rem;
  align-items: center;
  gap: 0.125rem 0.75rem;
  min-height: 2.75rem;
  margin: 0;
  padding: 0.375rem 0.625rem;
  border-radius: var(--radius);
}

.move-group li[aria-current] { background: var(--muted); font-weight: 600 }
.called-off ol, .is-made .step-person { color: var(--muted-foreground) }

.step-number {
  display: grid;
  place-items: center;
  min-width: 1.625rem;
  height: 1.625rem;
  border: 1px solid var(--input);
  border-radius: 1rem;
  font-size: 0.8125rem;
  font-weight: 600;
}

.is-made .step-number {
  border-color: var(--primary);
  background: var(--primary);
  color: var(--primary-foreground);
}

.step-end {
  display: flex;
  align-items: center;
  justify-content: end;
  gap: 0.25rem;
  color: var(--primary-text);
}

.desk-chip {
  display: inline-block;
  padding: 0.0625rem 0.5rem;
  border: 1px solid var(--wood-edge);
  border-radius: 0.375rem;
  background: var(--wood);
  color: var(--ink-on-wood);
  font-size: 0.875rem;
  font-weight: 600;
}

.desk-chip.spare { border-style: dashed; background: none; font-weight: normal }

.loop-diagram {
  grid-area: 1 / 1 / 3;
  width: 13.5rem;
  height: 13.5rem;
  align-self: start;
  justify-self: center;
  color: var(--input);
}

.loop-diagram .made { color: var(--primary-text) }
.loop-diagram path { fill: none; stroke: currentColor; stroke-width: 2 }
.loop-diagram polygon { fill: currentColor }
.loop-diagram circle { fill: var(--wood); stroke: var(--wood-edge) }
.loop-diagram .mine circle { stroke: var(--foreground); stroke-width: 2 }

.loop-diagram text {
  fill: var(--ink-on-wood);
  font-weight: 700;
  text-anchor: middle;
  dominant-baseline: central;
}

.loop-diagram .loop-size { fill: var(--muted-foreground); font-size: 13px; font-weight: normal }
.called-off :is(.loop-diagram, .chain-diagram) { opacity: 0.5 }

.chain-summary { grid-area: 1 / 1 / 3; display: grid; align-content: start; gap: 0.75rem }
.chain-summary p { margin: 0; font-size: 0.875rem }

.chain-diagram {
  display: flex;
  flex-wrap: wrap;
  align-items: center;
  gap: 0.5rem 0.25rem;
  color: var(--muted-foreground);
}

.chain-diagram .desk-chip { padding: 0.25rem 0.625rem; border-radius: 1rem }
.chain-diagram .made { color: var(--primary-text); font-weight: 700 }
.chain-diagram .mine .desk-chip { border-color: var(--foreground); outline: 1px solid var(--foreground) }
.chain-diagram .offered { border: 1px dashed var(--primary-text) }

@media print {
  /* A printed list is for the office wall, so it leaves out what's private. */
  .outcome, .next-move, .account, .wrap-up-hint, .shell button { display: none }
}

@media (max-width: 48rem) {
  .results-top .stats:has(> :nth-child(4)) { grid-template-columns: repeat(2, 1fr) }
  .move-group { grid-template-columns: 1fr }
  .loop-diagram, .chain-summary { grid-area: auto }
  .next-move { position: static; grid-template-columns: 1fr }
  .move-group li { grid-template-columns: auto 1fr auto; padding-inline: 0.375rem }
  .step-number, .step-end { grid-row: span 2 }
  .step-desks { grid-area: 2 / 2 }
}

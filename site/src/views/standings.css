.standings :global(:is(tr, th, td)) { background: var(--card); }
.standings :global(table) { margin-bottom: -1px; }
.standings > :global(:not(header)) { margin-inline: 0.9rem; }

.download { margin-inline-start: auto; }
.named { display: flex; align-items: center; gap: 0.7rem; font-weight: 600; overflow-wrap: anywhere; white-space: normal; }

.standings :global(td) { padding-block: 0.3rem; vertical-align: middle; }
.standings :global(.spread-cell) { width: 34%; }

/* Headings and names wrap, so that seven columns fit in a window 1280 pixels wide. */
@media (min-width: 761px) {
  .named { min-width: 9rem; }
  .standings :global(:is(th, td)) { padding-inline: 0.25rem; }
  .standings :global(th button) { height: auto; line-height: 1.2; text-align: end; white-space: normal; }
  .standings :global(:is(.spread-cell, th:last-child)) { padding-inline: 1rem 0.6rem; }
}

@media (min-width: 1200px) {
  .named { min-width: 12.5rem; }
  .standings :global(th:nth-child(n + 4)) { min-width: 5.5rem; }
}

.spread { display: block; width: 100%; min-width: 13rem; height: 42px; overflow: visible; }
.spread path { fill: var(--primary-text); opacity: 0.55; }
.spread text { fill: var(--muted-foreground); font-size: 10px; text-anchor: middle; }
.grid { stroke: var(--border); }
.typical, .slow { stroke: var(--foreground); stroke-width: 1.5; }
.slow { stroke-dasharray: 3 2; }

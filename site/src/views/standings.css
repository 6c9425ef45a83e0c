.standings :global(:is(tr, th, td)) { background: var(--card); }
.standings :global(table) { margin-bottom: -1px; }
.standings > :global(:not(header)) { margin-inline: 0.9rem; }

.download { margin-inline-start: auto; }
.named { display: flex; align-items: center; gap: 0.7rem; font-weight: 600; }

.standings :global(td) { padding-block: 0.3rem; vertical-align: middle; }
.standings :global(.spread-cell) { width: 45%; }

.spread { display: block; width: 100%; min-width: 13rem; height: 42px; overflow: visible; }
.spread path { fill: var(--primary-text); opacity: 0.55; }
.spread text { fill: var(--muted-foreground); font-size: 10px; text-anchor: middle; }
.grid { stroke: var(--border); }
.typical, .slow { stroke: var(--foreground); stroke-width: 1.5; }
.slow { stroke-dasharray: 3 2; }

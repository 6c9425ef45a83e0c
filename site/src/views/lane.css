header { display: flex; flex-wrap: wrap; align-items: center; gap: 0.2rem 0.9rem; padding: 0.45rem 0.9rem; border-top: 1px solid var(--border); }
h3 { flex: 1; margin: 0; overflow: hidden; font-size: 0.95rem; text-overflow: ellipsis; white-space: nowrap; }
progress { width: 12rem; forced-color-adjust: none; }
.seated, .checked { min-width: 7.5rem; font-size: 0.875rem; font-variant-numeric: tabular-nums; text-align: end; }
.badge { justify-content: center; min-width: 7.25rem; }
.calling { background: var(--seat); color: var(--seat-text); }

.bridge, .bridge-floor { fill: none; stroke-linejoin: round; }
.bridge { stroke: var(--hull); stroke-width: 35; }
.bridge-floor { stroke: var(--floor); stroke-width: 30; }

.empty-seats { opacity: 0.25; }
.shelf { fill: var(--wing); opacity: 0.6; }
.bag { fill: light-dark(#7b6a58, #b49f88); }
.full .bag { fill: var(--foreground); }

/* People move a whole cell at a tick, and this smooths their steps. */
.person { transition: translate var(--stride) linear; }
.body { fill: var(--seat); stroke: var(--floor); stroke-width: 1.5; }
.family { fill: var(--seat-text); }
.halo { fill: var(--floor); stroke: var(--task); stroke-width: 3.5; }
.halo.task-walking { fill: none; stroke: none; }
.halo.task-waiting { fill: var(--task); stroke: none; }

@media (max-width: 760px) {
  header { display: grid; grid-template-columns: minmax(0, 1fr); padding-inline: 0.6rem; }
  progress { width: 100%; }
  .seated, .checked { text-align: start; }
}

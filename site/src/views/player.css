.transport { display: flex; flex-wrap: wrap; align-items: center; gap: 0.5rem 0.9rem; padding: 0 0.9rem 0.6rem; }
.primary { min-width: 6.25rem; }
.clock { min-width: 3.6rem; font-size: 1.25rem; font-weight: 700; font-variant-numeric: tabular-nums; text-align: end; }
input { flex: 1 1 8rem; width: auto; }

.key { padding: 0.7rem 0.9rem; }
.key li::before { box-sizing: border-box; width: 1em; height: 1em; vertical-align: -0.15em; }
.key .ring::before { border: 2.5px solid var(--task); background: none; }
.key .full-bin::before { height: 0.45em; border-radius: 2px; background: var(--foreground); vertical-align: 0.1em; }
.key .family::before { border: 0.33em solid #4338ca; background: white; }

@media (max-width: 760px) {
  .lanes { display: grid; grid-auto-columns: minmax(0, 1fr); grid-auto-flow: column; }
}

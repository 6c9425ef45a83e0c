@import "stet/look";

@palette { color: #2457c5; gray: cool }

:root {
  --radius: 10px;
  --page: light-dark(#f1f4f9, #0c1119);
  --sky: light-dark(#e6eef9, #111b2b);
  --wing: light-dark(#cfdaea, #1f2c41);
  --hull: light-dark(#a9b8ce, #41536f);
  --floor: light-dark(#ffffff, #1a2434);
}

/* The groups run from cold to warm in the order that they're called. */
.group-1 { --seat: #4338ca; --seat-text: #fff; }
.group-2 { --seat: #1d7fe0; --seat-text: #fff; }
.group-3 { --seat: #2cc5bb; --seat-text: #06312e; }
.group-4 { --seat: #a5d653; --seat-text: #22330a; }
.group-5 { --seat: #fbc540; --seat-text: #3d2c00; }
.group-6 { --seat: #f68fb0; --seat-text: #470b20; }

/* A seat that held up more people stands out more from the floor. */
.shade-0 { --seat: light-dark(#eef1f6, #232e40); --seat-text: light-dark(#667085, #8b98ad); }
.shade-1 { --seat: light-dark(#fdefdc, #3b2b3a); --seat-text: light-dark(#5a3410, #e6cfd2); }
.shade-2 { --seat: light-dark(#fdd7ab, #61303f); --seat-text: light-dark(#5a3410, #f5dfe0); }
.shade-3 { --seat: light-dark(#fbb077, #96393f); --seat-text: light-dark(#4a2408, #fff); }
.shade-4 { --seat: light-dark(#f47f50, #c9482f); --seat-text: light-dark(#351203, #fff); }
.shade-5 { --seat: light-dark(#d13c2a, #f5863b); --seat-text: light-dark(#fff, #2e1200); }
.shade-6 { --seat: light-dark(#8f1220, #ffcb6b); --seat-text: light-dark(#fff, #2e1200); }

/* The reasons for stopping in the aisle, and a key to them. */
.task-stowing { --task: #f08c00; }
.task-hunting { --task: light-dark(#1f2937, #f3f4f6); }
.task-sitting { --task: #8b9bb4; }
.task-shuffling { --task: #d6249f; }
.task-waiting { --task: light-dark(#ffc2bb, #8a3038); }

.key { display: flex; flex-wrap: wrap; gap: 0.15rem 1.25rem; margin: 0; padding: 0; font-size: 0.85rem; list-style: none; }
.key li { margin: 0; }
.key li::before { content: ""; display: inline-block; width: 0.7em; height: 0.7em; margin-inline-end: 0.4em; border-radius: 50%; background: var(--task); }

/* High contrast leaves the drawings' colors alone, so whatever has to match them keeps its own. */
.key li::before, .bar, .swatch, .calling { forced-color-adjust: none; }

@media (forced-colors: active) {
  .swatch { border-color: var(--seat); }

  /* White on this blue falls just short of the contrast that text needs. */
  :is(.swatch, .calling).group-2 { --seat-text: #000; }
}

html, body { background: var(--page); }
h2 { margin: 0; font-size: 1rem; }

/* Figures fade while new ones are worked out, unless that's over in a moment. */
.stale { opacity: 0.45; transition: opacity 200ms 150ms; }

.page {
  display: grid;
  grid-template: "masthead masthead" auto "sidebar main" 1fr / 16.5rem minmax(0, 1fr);
  gap: 1rem 1.5rem;
  max-width: 104rem;
  margin-inline: auto;
  padding: 0.9rem 1.5rem 3rem;
}

/* This keeps room for the results. Without it, a reload couldn't scroll back to where it was until
   they came in, and the page would jump then. */
.page.loading { padding-bottom: 40rem; }

.page > main { grid-area: main; display: grid; grid-template-columns: minmax(0, 1fr); gap: 0.9rem; align-content: start; padding: 0; }
.sidebar { grid-area: sidebar; display: grid; gap: 1.75rem; align-content: start; }

.overview { display: flex; flex-wrap: wrap; align-items: end; justify-content: space-between; gap: 0.75rem 2rem; }
.overview [role="tablist"] { gap: 0.25rem; margin: 0; padding: 0.25rem; border: 1px solid var(--border); border-radius: 12px; background: var(--card); box-shadow: none; }
.overview [role="tab"] { justify-content: center; margin: 0; padding: 0.4rem 0.9rem; border: 0; border-radius: 9px; box-shadow: none; color: var(--foreground); }
.overview [role="tab"][aria-selected="true"] { background: var(--foreground); color: var(--card); }
.mode { display: grid; grid-template-columns: minmax(0, 1fr); gap: 0.9rem; margin: 0; padding: 0; }

.masthead { grid-area: masthead; display: flex; align-items: center; gap: 0.25rem 0.75rem; }
.masthead > svg { flex: none; width: 2.1rem; height: 2.1rem; padding: 0.4rem; border-radius: var(--radius); background: var(--primary); color: var(--primary-foreground); }
.masthead h1 { margin: 0; font-size: 1.2rem; }
.masthead p { margin: 0; color: var(--muted-foreground); }

.panel { overflow: clip; border: 1px solid var(--border); border-radius: 14px; background: var(--card); }
.panel > header { display: flex; flex-wrap: wrap; align-items: center; gap: 0.6rem 1rem; margin: 0; padding: 0.6rem 0.9rem; }
.panel > header p { flex: 1 1 12rem; max-width: none; margin: 0; font-size: 0.875rem; }

@media (max-width: 1100px) {
  .page { display: flex; flex-direction: column; padding-inline: 0.75rem; }
  .masthead p { display: none; }

  /* The plans stay on top, and the passengers go below the results. */
  .sidebar { display: contents; }
  .sidebar > :last-child { order: 1; }
}

@media (max-width: 760px) {
  .overview [role="tablist"] { width: 100%; }
  .overview [role="tab"] { flex: 1; }
}

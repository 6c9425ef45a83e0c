.plans { display: grid; gap: 0.5rem; }
header { display: flex; align-items: center; justify-content: space-between; }
ul { display: grid; gap: 0.25rem; margin: 0; padding: 0; list-style: none; }

.plan {
  display: grid;
  grid-template-columns: auto 1fr;
  align-items: center;
  gap: 0 0.7rem;
  width: 100%;
  min-height: 3.25rem;
  padding: 0.4rem 0.6rem;
  border: 1px solid transparent;
  border-radius: var(--radius);
  text-align: start;
}
.plan:hover { background: var(--muted); }
.plan[aria-current="true"] { background: var(--card); border-color: var(--primary); }
.plan-name { overflow: hidden; font-weight: 600; text-overflow: ellipsis; white-space: nowrap; }
.plan-time { color: var(--muted-foreground); font-variant-numeric: tabular-nums; white-space: nowrap; }
.plan-time b { color: var(--foreground); }
.plan .thumbnail { grid-row: span 2; }

.pattern { display: grid; padding: 0.3rem 0.25rem; }

.thumbnail { flex: none; width: 4.5rem; height: auto; border-radius: 4px; }
.thumbnail path { fill: var(--seat); }

/* In high contrast, the open plan and the menu's current item are highlighted, and all of their
   text has to take the highlight's color. */
@media (forced-colors: active) {
  .plan[aria-current="true"] { border-color: Highlight; background: Highlight; color: HighlightText; }
  .plan-time, .plan-time b, .pattern small { color: inherit; }
  .thumbnail { background: Canvas; }
}

@media (max-width: 1100px) {
  ul { grid-template-columns: repeat(auto-fill, minmax(min(13rem, 48%), 1fr)); }
  .thumbnail { width: 2.6rem; }
}

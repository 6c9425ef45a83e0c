.figures { display: flex; gap: 0.5rem 2.25rem; margin: 0; }
dt { max-width: 14rem; overflow: hidden; color: var(--muted-foreground); font-size: 0.8rem; font-weight: 400; text-overflow: ellipsis; white-space: nowrap; }
dd { margin: 0; font-size: 1.5rem; font-weight: 700; font-variant-numeric: tabular-nums; line-height: 1.2; }

/* When the row is short of room, the figure with the rival's name in it gives way. */
.figures > :has(span) { min-width: 0; }

/* Where they might not fit beside the tabs, they always have a row of their own. Otherwise the
   cabin would jump as the results came in. */
@media (max-width: 1560px) {
  .figures { width: 100%; }
}

@media (max-width: 760px) {
  .figures { display: grid; grid-template: repeat(3, 1fr) / repeat(2, minmax(0, 1fr)); gap: 0.5rem 1rem; }
}

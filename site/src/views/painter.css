.swatches { display: flex; gap: 0.4rem; }
.swatch {
  position: relative;
  display: grid;
  place-content: center;
  gap: 0;
  width: 2.6rem;
  height: 2.6rem;
  padding: 0;
  border-radius: 9px;
  background: var(--seat);
  color: var(--seat-text);
  line-height: 1.1;
  text-align: center;
}
.swatch b { font-size: 1.05rem; }
.swatch small { color: inherit; font-size: 0.68rem; }
.swatch[aria-pressed="true"] { box-shadow: 0 0 0 2px var(--card), 0 0 0 4px var(--foreground); }

.mark { position: absolute; inset: -0.35rem -0.3rem auto auto; display: grid; padding: 0.12rem; border: 1.5px solid var(--card); border-radius: 50%; background: var(--foreground); color: var(--card); }
.mark :global(svg) { width: 0.75rem; height: 0.75rem; }

.tools { display: flex; align-items: center; gap: 0.9rem; margin-inline-start: auto; }

footer { display: flex; flex-wrap: wrap; align-items: center; gap: 0.5rem 2.25rem; padding: 0.5rem 0.9rem; font-size: 0.875rem; font-weight: 500; }

/* A finger can still scroll the page. Once a drag has begun sideways, it paints in any direction. */
:global(#painter) { touch-action: pan-y pinch-zoom; }
@media not (any-pointer: coarse) { .touch-hint { display: none; } }

:global(#painter .seat) { cursor: crosshair; }
:global(#painter .seat:hover .cushion) { stroke: var(--foreground); stroke-width: 2.5; }

/* The aircraft is taller than a phone's screen, so the colors stay in reach. */
@media (max-width: 760px) {
  header { position: sticky; top: 0; z-index: 1; border-bottom: 1px solid var(--border); background: var(--card); }
  .swatches { flex: 1 0 100%; }
  .swatch { flex: 1; }
  .tools { margin-inline-start: 0; }
}

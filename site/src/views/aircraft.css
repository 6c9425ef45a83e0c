.sky { overflow: clip; background: var(--sky); }

.aircraft { display: block; width: 100%; overflow: visible; user-select: none; -webkit-user-select: none; }
.aircraft :global(text) { text-anchor: middle; dominant-baseline: central; }
.upright { max-width: 16rem; margin-inline: auto; }
.upright :global(text) { rotate: -90deg; transform-box: fill-box; transform-origin: center; }

.wing { fill: var(--wing); }
.fuselage { fill: var(--floor); stroke: var(--hull); stroke-width: 3; }
.windshield { fill: var(--hull); }
.marking { fill: var(--muted-foreground); font-size: 12px; }

.seat { outline: none; }
.seat:focus-visible .cushion { stroke: var(--foreground); stroke-width: 2.5; }
.seat-space { fill: transparent; }
.cushion { fill: var(--seat); transition: fill 150ms; }
.backrest { fill: black; opacity: 0.16; }
.seat text { fill: var(--seat-text); font-size: 13px; font-weight: 600; }

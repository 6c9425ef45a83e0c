footer { display: flex; flex-wrap: wrap; gap: 0.75rem 3rem; padding: 0.7rem 0.9rem 0.8rem; }
h3 { margin: 0 0 0.4rem; color: var(--muted-foreground); font-size: 0.8rem; font-weight: 400; letter-spacing: 0; }
footer p { margin: 0; }

.worst { display: flex; flex-wrap: wrap; gap: 0.4rem; margin: 0; padding: 0; list-style: none; }
.worst li { margin: 0; padding: 0.3rem 0.6rem; border-radius: 7px; background: var(--muted); font-size: 0.85rem; }

.causes { flex: 1 1 26rem; }
.bar { display: flex; height: 0.6rem; margin-bottom: 0.4rem; overflow: hidden; border-radius: 1rem; background: var(--muted); }
.bar span { background: var(--task); transition: width 200ms; }

:global(#holdups .seat text) { font-size: 11px; font-weight: 500; }
:global(#holdups .backrest) { opacity: 0.08; }

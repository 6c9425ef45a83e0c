.help-button { margin-inline-start: auto; }
.help { width: min(44rem, 100vw - 2rem); max-width: none; }
.help header { display: flex; align-items: center; justify-content: space-between; }
.help h2 { font-size: 1.25rem; }

.help :global(dl.shortcuts) { margin-top: 0.75rem; }

.assumptions { display: grid; grid-template-columns: auto 1fr; gap: 0.6rem 1.25rem; margin-top: 1rem; }
.assumptions dt { color: var(--foreground); font-size: inherit; font-weight: 600; }
.assumptions dd { margin: 0; }

@media (max-width: 760px) {
  .assumptions { grid-template-columns: 1fr; }
}

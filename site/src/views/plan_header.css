.plan-header { display: flex; flex-wrap: wrap; align-items: center; gap: 0.25rem 1rem; }
.actions { display: flex; gap: 0.1rem; }

.name {
  flex: 1 1 12rem;
  min-width: 0;
  margin-inline-start: -0.5rem;
  padding: 0.1rem 0.5rem;
  border-color: transparent;
  background: none;
  box-shadow: none;
  font-size: 1.45rem;
  font-weight: 700;
}
.name:hover, .name:focus { border-color: var(--border); background: var(--card); }

.stepper { display: flex; align-items: center; font-size: 0.875rem; font-variant-numeric: tabular-nums; }
.rival { display: flex; flex-wrap: wrap; align-items: center; gap: 0.25rem 0.6rem; margin-inline-start: auto; font-weight: 400; }
.rival select { width: auto; max-width: 14rem; }

@media (max-width: 760px) {
  .rival { margin-inline-start: 0; }
}

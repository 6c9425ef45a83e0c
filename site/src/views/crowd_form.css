.crowd { display: grid; gap: 0.75rem; }
p { margin: 0.2rem 0 0; font-size: 0.875rem; }
label { gap: 0.1rem; }
label span, .flights { display: flex; align-items: center; justify-content: space-between; font-size: 0.875rem; font-weight: 500; }
b { font-variant-numeric: tabular-nums; }
input { width: 100%; }

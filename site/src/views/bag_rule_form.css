.bag-rule { display: flex; flex-wrap: wrap; align-items: center; gap: 0.5rem 2.25rem; }
.limit { display: flex; align-items: center; gap: 0.6rem; }
.limit-field { width: 5.5rem; }
.marks { display: flex; flex-wrap: wrap; align-items: center; gap: 0.4rem 0.9rem; }
.marks span { display: flex; align-items: center; gap: 0.4rem; }
.marks label { gap: 0.3rem; }

@media (max-width: 760px) {
  .marks span { flex-basis: 100%; }
}

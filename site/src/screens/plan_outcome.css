.work { margin-top: 0.75rem }
.outcome { display: grid; grid-template-columns: 2fr 1fr; align-items: center; gap: 1rem 3rem }
.differences { display: grid; gap: 0.75rem }
.change { display: flex; align-items: center; gap: 0.4rem; white-space: nowrap }

@media (max-width: 56rem) {
  .outcome { grid-template-columns: 1fr }
}

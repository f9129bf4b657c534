.work { margin-top: 0.75rem }
.work small { color: var(--muted-foreground); font-weight: 400 }
.replacement { max-width: none; padding-inline-start: 0.75rem; border-inline-start: 4px solid var(--replaced) }
.outcome { display: grid; grid-template-columns: 2fr 1fr; align-items: center; gap: 1rem 3rem }
.differences { display: grid; gap: 0.75rem }
.change { display: flex; align-items: center; gap: 0.4rem; white-space: nowrap }

@media (max-width: 56rem) {
  .outcome { grid-template-columns: minmax(0, 1fr) }

  /* Twelve bars are too many for a phone's width, so they scroll. */
  .bars { overflow-x: auto }
  .bars[data-layout="six_axles"] :global(svg) { min-width: 40rem; --label-size: 13px }
}

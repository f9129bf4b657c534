@import "stet/look";

@palette { color: #2b5f87; gray: cool }

:root {
  /* The drawings sit on a dark panel, like a blueprint, in light mode and in dark. */
  --night: #101c29;
  --dusk: #21384d;
  --panel-muted: #a9bacb;
  --steel: #b5c3d1;
  --soon: #ffc857;
  --overdue: #ff8a7a;
  --own-cut: #ff9d3b;
  --forced-cut: #e36bff;
  --replaced: #4fd1c5;
  font-variant-numeric: tabular-nums;
}

.verdict, .example-note { max-width: none }

.entry-buttons { display: inline-flex }
.two-lines { display: inline-grid; line-height: 1.3; padding-block: 0.2rem }
.two-lines small { color: var(--muted-foreground) }

.panel {
  display: flex;
  flex-wrap: wrap;
  gap: 1.5rem 2rem;
  padding: 1.25rem;
  border-radius: calc(var(--radius) * 1.5);
  background: linear-gradient(var(--night), var(--dusk));
  color: #e8eef4;
  color-scheme: dark;
  print-color-adjust: exact;
}

.panel small, .panel .muted { color: var(--panel-muted) }
.panel :focus-visible { outline-color: #fff }

/* A wheel on the undercarriage is a button, with its disc next to the axle. */
.wheel {
  display: flex;
  flex-direction: column;
  align-items: center;
  gap: 0.3rem;
  min-width: 0;
  padding: 0.35rem 0.2rem;
  border: 1px solid transparent;
  border-radius: 12px;
  background: none;
  color: inherit;
  line-height: 1.3;
  text-align: center;
}

.wheel > span { display: grid }
.wheel:hover { background: #ffffff10 }
.wheel[aria-pressed="true"] { border-color: #ffffff80; background: #ffffff18 }
.wheel[data-urgency="soon"] { --tire: var(--soon) }
.wheel[data-urgency="overdue"] { --tire: var(--overdue) }
.wheel.replaced { --tire: var(--replaced) }

.axle-tag {
  display: flex;
  align-items: center;
  gap: 0.3rem;
  padding: 0.1rem 0.45rem;
  border: 1px solid #ffffff40;
  border-radius: 1rem;
  background: var(--night);
  color: inherit;
  font-size: 0.75rem;
  white-space: nowrap;
}

.legend { display: flex; flex-wrap: wrap; gap: 0.25rem 1.25rem; width: 100%; margin: 0; padding: 0; font-size: 0.8rem }
.legend li { display: flex; align-items: center; gap: 0.4rem; margin: 0 }
.legend li[data-key]::before { content: ""; width: 0.7rem; height: 0.7rem; border-radius: 50%; background: var(--steel) }
.legend li[data-key="soon"]::before { background: var(--soon) }
.legend li[data-key="overdue"]::before { background: var(--overdue) }
.legend li[data-key="own"]::before { background: var(--own-cut) }
.legend li[data-key="forced"]::before { background: var(--forced-cut) }
.legend li[data-key="replaced"]::before { background: var(--replaced) }

@media (max-width: 44rem) {
  .panel { padding: 0.75rem 0.5rem; font-size: 0.85rem }
}

@media print {
  .screen-only, [role="tablist"] { display: none }
}

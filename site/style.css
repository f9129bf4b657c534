@import "stet/look";

@palette { color: #2b5f87; gray: cool }

:root {
  /* The drawings sit on a dark panel, like a blueprint, in light mode and in dark. */
  --night: #101c29;
  --dusk: #21384d;
  font-variant-numeric: tabular-nums;
}

.two-lines { display: inline-grid; line-height: 1.3; padding-block: 0.2rem }
.two-lines small { color: var(--muted-foreground) }

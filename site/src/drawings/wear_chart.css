.wear-chart { width: 100%; overflow: visible }
text { fill: var(--muted-foreground); font-size: 12px }
path { fill: none; stroke-linecap: round }
.grid { stroke: var(--border) }
.beyond { fill: var(--destructive); opacity: 0.07 }
line.limit { stroke: var(--destructive) }
text.limit { fill: var(--destructive) }
.lathe line { stroke: var(--own-cut); stroke-width: 2 }
.today line { stroke: var(--muted-foreground); stroke-dasharray: 2 3 }
.partners { stroke: var(--muted-foreground); opacity: 0.25 }
.fit, .ahead { stroke: var(--primary-text); stroke-width: 2 }
.ahead { stroke-dasharray: 5 6 }
.rate { fill: var(--primary-text); font-weight: 600; stroke: var(--background); stroke-width: 3; paint-order: stroke }
circle { fill: var(--background); stroke: var(--primary-text); stroke-width: 1.5 }
circle:hover { r: 5px }

@media (max-width: 30rem) {
  text { font-size: 16px }
}

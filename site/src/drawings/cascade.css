.cascade { width: 100%; overflow: visible }
text { fill: var(--muted-foreground); font-size: 13px; text-anchor: middle }
.cut, .name { fill: var(--foreground); font-weight: 600 }
rect { transition: y 0.2s, height 0.2s }
.own { fill: var(--own-cut) }
.forced { fill: var(--forced-cut) }
.kept { fill: light-dark(#b5c3d1, #55697d) }
.replaced .kept { fill: var(--replaced) }
.arc path { fill: none; stroke: var(--forced-cut); stroke-width: 1.5 }
.arc .head { fill: var(--forced-cut) }
line.scrap { stroke: var(--destructive); stroke-width: 1.5 }
text.scrap { fill: var(--destructive) }

@media (max-width: 30rem) {
  .cascade text { font-size: var(--label-size, 19px) }
}

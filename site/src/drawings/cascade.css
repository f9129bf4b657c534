.cascade { width: 100%; overflow: visible }
text { fill: var(--muted-foreground); font-size: 13px; text-anchor: middle }
.cut, .name { fill: var(--foreground); font-weight: 600 }
rect { transition: y 0.2s, height 0.2s }
.own { fill: var(--own-cut) }
.forced { fill: var(--forced-cut) }
.kept { fill: light-dark(#b5c3d1, #55697d) }
.replaced .kept { fill: var(--replaced) }
.arc path { fill: none; stroke: var(--forced-cut); stroke-width: 1.5 }
.arc .head { fill: var(--forced-cut) }
line.scrap { stroke: var(--destructive); stroke-width: 1.5 }
text.scrap { fill: var(--destructive) }

/* A phone shrinks the drawing by half, so the labels grow. Each gets a line of its own, and a right
   wheel's size goes below its mate's, which gives both the width of an axle. */
@media (max-width: 30rem) {
  .cascade { --size: var(--label-size, 24px); margin-bottom: 3.5rem }
  .cascade text { font-size: var(--size) }
  .cascade .cut { font-size: min(var(--size), 19px) }
  .name { translate: 0 0.4em }
  .size { translate: 0 1.1em }
  .right .size { translate: 0 2.5em }
  text.scrap { translate: 0 3.3em }
}

.profile { width: 100%; max-width: 17rem; mask: linear-gradient(transparent, #000 22%) }
.rail { fill: #ffffff14; stroke: #ffffff30 }
.as-new { fill: #ffffff1c; stroke: #ffffff88; stroke-dasharray: 2 3 }
.metal { fill: var(--steel); transition: d 0.25s }
line.limit { stroke: #e5483a; stroke-dasharray: 5 3; stroke-width: 1.5 }
.gauge { fill: none; stroke: var(--night); stroke-width: 1.5 }
text { fill: var(--panel-muted); font-size: 12px }
text.limit { fill: var(--overdue) }
text.size { fill: var(--night); font-size: 14px; font-weight: 600 }

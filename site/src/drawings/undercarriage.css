.undercarriage {
  display: flex;
  flex: 1;
  align-items: stretch;
  gap: 1rem;
  min-width: 0;
}

.front {
  display: grid;
  place-content: center;
  justify-items: center;
  color: var(--panel-muted);
  font-size: 0.75rem;
}

.bogie {
  position: relative;
  display: flex;
  flex: 1;
  justify-content: space-evenly;
  min-width: 0;
}

/* This is the bogie's frame, behind its wheels. */
.bogie::before {
  content: "";
  position: absolute;
  inset: 29% 0;
  border: 2px solid #ffffff2b;
  border-radius: 14px;
  background: #ffffff08;
}

/* Seen from above with the front to the left, the left wheels are at the bottom. */
.wheelset {
  position: relative;
  display: flex;
  flex: 0 1 8.5rem;
  flex-direction: column-reverse;
  min-width: 0;
}

.wheelset > :global(.wheel:last-child) { flex-direction: column-reverse }

.axle {
  display: grid;
  place-items: center;
  min-height: 3.75rem;
  background: linear-gradient(90deg, #5d7185, #b5c3d1, #5d7185) center / 9px 100% no-repeat;
}

.disc { width: 100%; max-width: 6.25rem }
.disc circle { transition: r 0.25s }
.as-new { fill: #0c1620; stroke: #ffffff55; stroke-dasharray: 2 3 }
.own { fill: var(--own-cut) }
.forced { fill: var(--forced-cut) }
.tire { fill: var(--tire, var(--steel)); stroke: var(--tire, var(--steel)); stroke-width: 0.5 }
.hub { fill: #22374b; stroke: #0c1620 }
.disc text { fill: #fff; font-size: 16px; font-weight: 600; text-anchor: middle }

@media (max-width: 44rem) {
  .undercarriage, .bogie { flex-direction: column; gap: 0.5rem }
  .front :global(svg) { rotate: 90deg }
  .bogie { flex: none; padding-block: 0.4rem }
  .bogie::before { inset: 0 30% }
  .disc text { font-size: 20px }
  .wheelset { flex: none; flex-direction: row }
  .wheelset > :global(.wheel) { flex: 1; flex-direction: row-reverse }
  .wheelset > :global(.wheel:last-child) { flex-direction: row }
  .disc { flex: none; width: 3.6rem }
  .axle { min-width: 4rem; background: linear-gradient(#5d7185, #b5c3d1, #5d7185) center / 100% 7px no-repeat }
}

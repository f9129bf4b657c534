.entry { width: min(40rem, 100% - 1rem); max-width: none }
.occasion { display: grid; grid-template-columns: 1fr 1fr; gap: 1rem }
.spares { display: grid; grid-template-columns: repeat(auto-fit, minmax(8rem, 1fr)); gap: 0.6rem 1rem }
.spares select { width: 100%; min-width: 0 }
p { margin: 0; max-width: none }
button.small { justify-self: start }

/* Each row is an axle, with its left wheel and then its right. */
.cells { display: grid; grid-template-columns: 1fr 1fr; gap: 0.6rem 1.75rem }
.wheel-fields { display: grid; grid-template-columns: 2.25rem 1fr 1fr; align-items: start; gap: 0.5rem }
.wheel-fields label { gap: 0.1rem }
.wheel-fields input { width: 100%; min-width: 0 }

.wheel-fields b {
  display: grid;
  place-items: center;
  aspect-ratio: 1;
  border: 4px solid var(--steel);
  border-radius: 50%;
  background: var(--dusk);
  color: #fff;
  font-size: 0.8rem;
}

@media (max-width: 36rem) {
  .cells { grid-template-columns: 1fr }
}

.close-up {
  display: grid;
  flex: 0 1 16rem;
  place-content: center;
  gap: 0.75rem;
  margin: 0 auto;
}

.chart { flex-basis: 22rem; margin: 0.5rem 0 0 }
.chart h2 { margin-bottom: 0.4rem; font-size: 1rem }

figcaption { display: grid; gap: 0.2rem; color: inherit }

@media (max-width: 70rem) {
  .close-up { flex-basis: 100%; grid-template-columns: minmax(0, 14rem) minmax(0, 14rem); align-items: center }
}

.limits { max-width: none }

section {
  display: grid;
  grid-template-columns: 1fr 2fr;
  gap: 0.75rem 3rem;
  margin: 0;
  padding-top: 1rem;
  border-top: 1px solid var(--border);
}

section p { margin: 0 }
h2 { margin-bottom: 0.25rem; font-size: 1rem }
.fields { display: grid; grid-template-columns: repeat(auto-fill, minmax(12rem, 1fr)); align-content: start; gap: 0.75rem 1.25rem }

@media (max-width: 44rem) {
  section { grid-template-columns: 1fr }
}

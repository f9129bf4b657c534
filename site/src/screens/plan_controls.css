.controls {
  display: flex;
  flex: 0 1 17rem;
  flex-direction: column;
  justify-content: center;
  gap: 1rem;
}

.control { display: grid; gap: 0.2rem }
.control > span { display: flex; align-items: center; gap: 0.4rem; white-space: nowrap }
.control b { margin-inline-start: auto }
.control select { width: auto; min-height: 0; padding-block: 0.1rem; background-color: var(--night); color: inherit }
.control input { width: 100%; margin: 0 }
button { background: #ffffff1f; color: inherit }

@media (max-width: 70rem) {
  .controls { flex-basis: 100%; flex-flow: row wrap; align-items: start; padding-inline: 0.5rem; gap: 1rem 2rem }
  .control { flex: 1 1 15rem }
}

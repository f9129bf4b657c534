.diary {
  overflow-x: auto;
  border-radius: calc(var(--radius) * 1.5);
  background: linear-gradient(var(--night), var(--dusk));
  color: #e8eef4;
}

ol {
  display: grid;
  grid-template-columns: repeat(13, minmax(5.2rem, 1fr));
  min-width: min-content;
  min-height: 11rem;
  margin: 0;
  padding: 0;
  list-style: none;
}

/* Each month is built from the ground up, so that its first car stands on the rail. */
li {
  display: flex;
  flex-direction: column-reverse;
  margin: 0;
  padding-top: 1rem;
  border-inline-end: 1px solid #ffffff12;
  text-align: center;
}

li.now { background: #ff5c4d1f }

/* A month's name carries its own length of rail, and the sleepers under it. */
h2 {
  margin: 0;
  padding: 0.9rem 0 0.55rem;
  border-top: 3px solid #aab8c6;
  background: repeating-linear-gradient(90deg, #6b5a48 0 8%, transparent 8% 20%) top / 100% 5px no-repeat, #00000040;
  color: inherit;
  font-size: 0.8rem;
  font-weight: 500;
}

.carriage {
  --paint: #8fd6b4;
  position: relative;
  display: grid;
  margin: 0.35rem 0.2rem 7px;
  padding: 0.95rem 0.15rem 0.3rem;
  border-radius: 9px 9px 3px 3px;
  background: repeating-linear-gradient(90deg, #16222ecc 0 9px, transparent 9px 13px) 50% 6px / 61px 6px no-repeat, var(--paint);
  color: #101a24;
  font-size: 0.75rem;
  line-height: 1.25;
  text-decoration: none;
  transition: translate 0.2s;
}

.carriage[data-urgency="soon"] { --paint: var(--soon) }
.carriage[data-urgency="overdue"] { --paint: var(--overdue) }
.carriage:hover { translate: 2px 0 }
.carriage b { overflow: hidden; text-overflow: ellipsis; white-space: nowrap }
.carriage small { color: inherit; font-size: inherit }
li > small { color: inherit }

.carriage::before,
.carriage::after {
  content: "";
  position: absolute;
  top: 100%;
  width: 20px;
  height: 7px;
  background: radial-gradient(circle at 50% 30%, #d5dee7 4px, transparent 4.6px) 0 0 / 10px 7px;
}

.carriage::before { left: 7px }
.carriage::after { right: 7px }

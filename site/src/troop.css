h2 { margin-top: 0; font-size: 1.1rem; font-weight: 500 }
ul { display: grid; gap: 0.2rem; margin: 0; padding: 0; list-style: none }

li {
  display: grid;
  grid-template-columns: 1fr 5.5rem;
  align-items: center;
  padding: 0.15rem 0.65rem;
  border-radius: 0.6rem;
  background: #ffffff0b;
  color: var(--mist);
  font-size: 0.8rem;
  line-height: 1.2;
  transition: background 0.4s;
}

li.content { background: #8fe3bd1f }
b { color: var(--snow); font-size: 0.92rem }
.mood { grid-column: 1 / -1; color: var(--warm) }
.content .mood { color: var(--calm) }

.thermometer { width: 100%; overflow: visible }
.thermometer path { stroke-width: 6; stroke-linecap: round }
.thermometer rect { fill: var(--calm) }
.thermometer circle { fill: white; stroke: var(--night); stroke-width: 4; transition: cx 0.4s }

.ledger { margin-top: auto; color: var(--mist); font-size: 0.8rem }

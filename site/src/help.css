.help { width: min(54rem, 94vw); max-width: none }
header { display: flex; align-items: center; justify-content: space-between; gap: 1rem }
h3 { margin-bottom: 0.4rem; color: var(--warm) }
ul { display: grid; gap: 0.3rem; margin: 0; padding-inline-start: 1.1rem }

.topics {
  display: grid;
  grid-template-columns: repeat(auto-fit, minmax(min(19rem, 100%), 1fr));
  gap: 1rem 2rem;
  margin-top: 1rem;
}

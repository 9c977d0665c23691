.settings {
  display: grid;
  grid-template-columns: 1fr 1fr;
  align-items: end;
  gap: 0.5rem 0.7rem;
  max-width: 24rem;
  padding: 0.6rem 0.75rem 0.75rem;
  border: 1px solid #ffc08f66;
  border-radius: 0.8rem;
  background: #ffc08f12;
  font-size: 0.88rem;
}

h2 { color: var(--warm); font-size: 1.1rem; font-weight: 500 }
h2, .pills { grid-column: 1 / -1 }
small { display: inline; color: var(--mist) }
p { color: var(--warm); font-size: 0.8rem }
input, select { width: 100%; min-width: 0 }

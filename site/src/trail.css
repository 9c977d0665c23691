nav { display: flex; justify-content: space-between; max-width: 24rem }

nav button {
  position: relative;
  display: grid;
  place-content: center;
  width: 2rem;
  height: 2rem;
  min-height: 0;
  padding: 0;
  border: 1px solid var(--line);
  border-radius: 50%;
}

nav button[data-standing="unsolved"] { color: var(--snow) }
nav button[aria-pressed="true"] { box-shadow: 0 0 0 2px var(--night), 0 0 0 4px var(--warm) }

.title { display: flex; align-items: baseline; justify-content: space-between; gap: 0.5rem }
.title h2 { color: var(--warm); font-size: 1.25rem; font-weight: 500 }
.title p { color: var(--mist); font-size: 0.8rem; white-space: nowrap }

/* A long name doesn't wrap, which would push the troop out of view, or the picture in mid-drag. */
.title.own { display: grid; grid-template-columns: minmax(0, 1fr); gap: 0 }
.own h2 { overflow: hidden; white-space: nowrap; text-overflow: ellipsis }

.story { margin-top: -0.4rem; font-size: 0.88rem; line-height: 1.45 }

.triumph {
  position: absolute;
  top: 4.1rem;
  left: 50%;
  translate: -50%;
  display: flex;
  align-items: center;
  gap: 0.9rem;
  width: max-content;
  max-width: 96%;
  padding: 0.25rem 0.25rem 0.25rem 1.1rem;
  border-radius: 2rem;
  background: #fff3e2;
  color: var(--night);
  box-shadow: 0 0 2.5rem #ffc08f80;
  pointer-events: none;
}

.triumph p:only-child { padding: 0.45rem 0.85rem 0.45rem 0 }
.triumph button { flex: none; border-radius: 2rem; pointer-events: auto }
.last { padding: 0.45rem 0.7rem 0.45rem 0; font-weight: 600 }

@media (prefers-reduced-motion: no-preference) {
  .triumph { animation: arrive 0.7s }
}

@keyframes arrive { from { opacity: 0; scale: 0.9 } }

@media (max-width: 56rem) {
  .triumph { position: static; translate: none; margin: 0 auto 0.8rem; font-size: 0.85rem }
}

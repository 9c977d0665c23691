.toolbar {
  position: absolute;
  z-index: 1;
  top: 0.75rem;
  left: 50%;
  translate: -50%;
  display: flex;
  align-items: center;
  gap: 0.2rem;
  padding: 0.3rem;
  border: 1px solid var(--line);
  border-radius: 2rem;
  background: var(--glass);
}

button { border-radius: 2rem; color: var(--snow); white-space: nowrap }
.tool[aria-pressed="true"] { background: var(--warm); color: var(--night) }

.tool svg {
  flex: none;
  width: 1.3rem;
  height: 1.3rem;
  fill: none;
  stroke: currentColor;
  stroke-width: 1.8;
  stroke-linecap: round;
  stroke-linejoin: round;
}

@media (max-width: 56rem) {
  .toolbar { position: static; translate: none; justify-content: center; gap: 0; border: 0 }
  .tool { flex-direction: column; gap: 0; height: auto; padding: 0.3rem 0.6rem; font-size: 0.72rem }
  button { border-radius: 0.7rem }
}

/* Shaping has more tools, which need the narrow layout sooner. */
@media (max-width: 76rem) {
  .shaping { gap: 0; border-radius: 1rem }
  .shaping button { border-radius: 0.7rem }
  .shaping .tool { flex-direction: column; gap: 0; height: auto; padding: 0.3rem; font-size: 0.72rem }
}

@media (max-width: 26rem) {
  .shaping { flex-wrap: wrap; padding-inline: 0 }
  .shaping .tool { flex: auto; padding-inline: 0.1rem }
}

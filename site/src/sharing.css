.share { border-radius: 2rem; color: var(--snow) }
textarea { max-height: 8rem; font-size: 0.8rem; word-break: break-all; resize: none }
footer { display: flex; align-items: center; justify-content: space-between; gap: 1rem }
footer p { color: var(--warm) }

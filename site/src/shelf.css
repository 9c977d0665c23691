.shelf { display: grid; grid-template-columns: 1fr 1fr; gap: 0.5rem; max-width: 24rem }

.shelf > :global(button) {
  border: 1px solid var(--line);
  border-radius: 2rem;
  background: none;
  color: var(--snow);
  white-space: nowrap;
}

.shelf > :global(button:hover) { background: #ffffff14 }
.shelf > :global(.showing) { box-shadow: 0 0 0 2px var(--warm) }
.shelf :global([role="menu"]) { background: #1c2248; color: var(--snow) }
.shelf :global([role="menuitemradio"]:focus) { background: #ffffff14 }
.count, small, .none { color: var(--mist) }
.none { max-width: 14rem; padding: 0.5rem; font-size: 0.88rem }

.listing {
  max-width: 15rem;
  padding-block: 0.25rem;
  line-height: 1.25;
  white-space: normal;
  overflow-wrap: anywhere;
}

.medal {
  position: relative;
  flex: none;
  width: 1.2rem;
  height: 1.2rem;
  border: 1px solid #ffffff40;
  border-radius: 50%;
}

.actions { display: flex; align-items: center; gap: 0.25rem; max-width: 24rem }
.actions p { flex: 1; padding-left: 0.2rem; color: var(--mist); font-size: 0.88rem }
.pills { margin-right: auto }

form { margin-top: 1rem }
fieldset label { overflow-wrap: anywhere }
.refusal { color: var(--warm) }

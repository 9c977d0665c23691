figure { margin: 0 }
figcaption { margin: 0 0 0.35rem; color: var(--mist); font-size: 0.8rem }
ol { display: flex; margin: 0; padding: 0; list-style: none }

li {
  flex: auto;
  position: relative;
  border-top: 0.55rem solid;
  color: var(--mist);
  font-size: 0.72rem;
}

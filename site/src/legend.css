figure { margin: 0 }
figcaption { margin: 0 0 0.35rem; color: var(--mist); font-size: 0.8rem }
b { color: var(--snow) }

canvas { display: block; width: 100%; height: 0.55rem }
.marks { position: relative; height: 1.1rem; color: var(--mist); font-size: 0.72rem }
.mark { position: absolute; padding-left: 0.15rem; border-left: 1px solid; white-space: nowrap }

/* Its line runs up through the colors. */
.scalding { top: -0.75rem; padding-top: 0.75rem; border-left: 2px solid white; color: var(--warm) }

ol { display: flex; margin: 0; padding: 0; list-style: none }

li {
  flex: auto;
  position: relative;
  border-top: 0.55rem solid;
  color: var(--mist);
  font-size: 0.72rem;
}

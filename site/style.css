@import "stet/look";

@palette { color: #f2a268; gray: cool }

:root {
  --font-heading: "Iowan Old Style", "Palatino Linotype", Palatino, Georgia, serif;
  --night: #141936;
  --glass: #141936d9;
  --line: #ffffff1f;
  --snow: #eef0fc;
  --mist: #aeb5da;
  --warm: #ffc08f;
  --calm: #8fe3bd;
}

body { background: var(--night) }

main {
  display: grid;
  grid-template: "intro stage" auto "troop stage" minmax(0, 1fr) / 22rem minmax(0, 1fr);
  height: 100dvh;
  min-height: 34rem;
  background: var(--night);
  color: var(--snow);
}

.intro { grid-area: intro; display: grid; gap: 0.7rem; padding: 1.1rem 1.25rem 0.8rem }
main :is(h1, h2, p) { margin-bottom: 0 }
.masthead { display: flex; align-items: center }
h1 { flex: 1; font-size: 1.55rem; font-weight: 500; line-height: 1.1 }

[data-standing="solved"] { background: var(--calm); color: var(--night) }
[data-standing="at_par"] { background: #ffbe2e; color: var(--night) }

/* The leaf makes it a yuzu. */
[data-standing="at_par"]::after {
  content: "";
  position: absolute;
  inset: -16% 5% auto auto;
  width: 45%;
  height: 27%;
  border-radius: 100% 0;
  background: #4fae62;
}

.pills { display: flex; padding: 2px; border: 1px solid var(--line); border-radius: 2rem }
.pills button { flex: auto; border-radius: 2rem; color: var(--snow) }
.pills button[aria-pressed="true"] { background: var(--warm); color: var(--night) }

dialog { background: #1c2248; color: var(--snow) }
dialog h2 { overflow-wrap: anywhere }
dialog button:not(.primary, .danger) { background: #ffffff14 }
dialog button:not(.primary, .danger):hover { background: #ffffff26 }
input:not(:checked), select, textarea { background-color: var(--night); color: var(--snow) }

.stage { grid-area: stage; position: relative }
.picture { position: relative; height: 100% }
.picture canvas { position: absolute; inset: 0; width: 100%; height: 100% }
#air { pointer-events: none }
#slope { cursor: crosshair; touch-action: none; outline-offset: -3px }

.readout {
  position: absolute;
  inset: auto 1rem 0.8rem;
  text-align: center;
  text-shadow: 0 1px 4px var(--night);
  font-size: 1rem;
  pointer-events: none;
}

.readout b { color: var(--warm) }

.troop {
  grid-area: troop;
  display: flex;
  flex-direction: column;
  gap: 0.55rem;
  padding: 0.8rem 1.25rem 1rem;
  border-top: 1px solid var(--line);
  overflow-y: auto;
}

@media (max-width: 56rem) {
  main { grid-template: "intro" "stage" "troop" / minmax(0, 1fr); height: auto }

  /* The gutters of a phone on its side leave somewhere to scroll from. */
  .picture { width: min(100%, 100svh); height: auto; aspect-ratio: 10 / 9; margin-inline: auto }
  .readout { position: static; min-height: 3.6rem; padding: 0.5rem 1rem; font-size: 0.85rem }
}

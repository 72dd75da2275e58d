footer {
  grid-column: 1 / -1;
  display: grid;
  grid-template-columns: 1fr auto 1fr;
  align-items: center;
  gap: 0.6rem 1.5rem;
  padding: 0.8rem max(1.25rem, 50% - 32rem);
  background: var(--soil);
}

.score { display: flex; gap: 1.5rem; margin: 0; }
.score dt { color: var(--dust); font-size: 0.72rem; letter-spacing: 0.08em; text-transform: uppercase; }
.score dd { margin: 0; font-size: 1.7rem; font-weight: 600; line-height: 1.1; }
.score #moves { display: inline-block; }
.score #hinted { display: inline-block; margin-left: 0.3rem; color: var(--sun); font-size: 0.8rem; line-height: 1; }

.water { --tint: #fff; display: grid; justify-items: center; gap: 0.45rem; padding-top: 0.3rem; }
.water p { margin: 0; color: var(--dust); font-size: 0.9rem; font-variant-numeric: tabular-nums; }
.water b { color: var(--tint); }
.in-air { --tint: #6cc0f2; }
.on-ground { --tint: #7fd99a; }

/* A made sky can hold hundreds of drops, so the beads shrink to fit the room for fifteen. */
.beads { --bead: min(0.8rem, 12rem / var(--count)); display: flex; align-items: center; gap: calc(var(--bead) / 2); height: 0.8rem; }
.beads span {
  width: var(--bead);
  height: var(--bead);
  border-radius: 0 50% 50%;
  background: var(--tint);
  rotate: 45deg;
  transition: background 0.5s 0.3s;
}

.buttons { display: flex; justify-content: end; gap: 0.5rem; }
.buttons button { min-height: 2.6rem; border-color: #65483d; background: #432c26; color: inherit; }
.buttons button:enabled:hover { background: #5a3d34; }

@media (max-width: 52rem) {
  footer { grid-template-columns: auto 1fr; column-gap: 0.5rem; padding-inline: 0.75rem; }
  .water { grid-area: 1 / 1 / auto / -1; }
  .score { gap: 0.8rem; }
  .buttons { gap: 0.3rem; }
  .buttons button { padding-inline: 0.55rem; }
}

/* The row is full on an upright phone. The word hangs under the count, so that the board doesn't jump. */
@media (max-width: 28rem) {
  footer { padding-bottom: 1.1rem; }
  .score #hinted { display: block; margin: 0 0 -0.8rem; }
}

@media (max-width: 23rem) {
  .buttons :global(svg) { display: none; }
}

@media (max-height: 30rem) and (min-width: 35rem) {
  footer { grid-template-columns: auto 1fr auto; column-gap: 0.5rem; padding-block: 0.25rem; }
  .water { grid-area: auto; padding: 0; }
  .beads { display: none; }
  .score dd { font-size: 1.2rem; }
}

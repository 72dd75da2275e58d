/* The page fills the window. The canvas lies behind it, and the stage takes the height that's left. */
.game {
  position: relative;
  isolation: isolate;
  display: grid;
  grid-template: auto auto minmax(15rem, 1fr) auto / minmax(0, 1fr);
  min-height: 100dvh;
  color: var(--cream);
}

.intro { position: relative; min-height: 5.25rem; padding: 0 1rem 0.75rem; }
hgroup { display: grid; justify-items: center; gap: 0.2rem; text-align: center; }
h2 { margin: 0; font: 600 clamp(1.6rem, 4.6vmin, 2.4rem) / 1.2 var(--font-heading); }

/* A hint and the ending each lie over what they replace, so that the board doesn't jump. */
p { grid-area: 2 / 1; max-width: 56rem; margin: 0; color: inherit; font-size: 1.05rem; text-wrap: balance; }
.ended hgroup, .hinting .note { opacity: 0; }

mark {
  display: inline-block;
  padding: 0 0.7rem;
  border-radius: 1rem;
  background: #ffd84d;
  color: var(--soil);
}

@media (max-width: 36rem) {
  p { min-height: 3em; font-size: 0.95rem; }
}

/* On a phone that's on its side, the level's title moves up into the top bar. */
@media (max-height: 30rem) and (orientation: landscape) {
  .game { grid-template-rows: auto auto minmax(11rem, 1fr) auto; }
  .intro { min-height: 0; margin-top: -2rem; padding-bottom: 0.4rem; pointer-events: none; }
  h2 { font-size: 1.4rem; }
  p { font-size: 0.9rem; }
}

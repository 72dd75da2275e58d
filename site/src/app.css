/* The page fills the window. The canvas lies behind it, and the stage takes the height that's left. */
.game {
  position: relative;
  isolation: isolate;
  display: grid;
  grid-template: auto auto minmax(15rem, 1fr) auto / minmax(0, 1fr);
  min-height: 100dvh;
  color: var(--cream);
}

.intro { position: relative; min-height: 5.25rem; padding: 0 1rem 0.75rem; }
hgroup { display: grid; justify-items: center; gap: 0.2rem; text-align: center; }
h2 { margin: 0; font: 600 clamp(1.6rem, 4.6vmin, 2.4rem) / 1.2 var(--font-heading); }

/* A hint and the ending each lie over what they replace, so that the board doesn't jump. */
p { grid-area: 2 / 1; max-width: 56rem; margin: 0; color: inherit; font-size: 1.05rem; text-wrap: balance; }
.ended hgroup, .hinting .note { opacity: 0; }

mark {
  padding: 0.2rem 0.7rem;
  border-radius: 1rem;
  background: #ffd84d;
  color: var(--soil);
  box-decoration-break: clone;
}

@media (max-width: 36rem) {
  p { min-height: 3em; font-size: 0.95rem; }
}

/* The page fills the window. The canvas lies behind it, and the stage takes the height that's left. */
.game {
  position: relative;
  isolation: isolate;
  display: grid;
  grid-template: auto auto minmax(15rem, 1fr) auto / minmax(0, 1fr);
  min-height: 100dvh;
  color: var(--cream);
}

.intro { display: grid; align-items: start; min-height: 5.25rem; }
hgroup {
  grid-area: 1 / 1;
  display: grid;
  justify-items: center;
  gap: 0.2rem;
  padding: 0 1rem 0.75rem;
  text-align: center;
}
h2 { margin: 0; font: 600 clamp(1.6rem, 4.6vmin, 2.4rem) / 1.2 var(--font-heading); }

/* A made sky's name can be any text, such as one long word or a letter under a tower of accents. */
h2 { max-width: 100%; overflow: hidden; overflow-wrap: anywhere; white-space: pre-wrap; }

/* A hint and the ending each lie over what they replace, so that the board doesn't jump. */
p { grid-area: 2 / 1; max-width: 56rem; margin: 0; color: inherit; font-size: 1.05rem; text-wrap: balance; }
.ended hgroup, .hinting .note { opacity: 0; }

.game :global(.toasts) { --toasts-inset: auto 1rem 4.5rem auto; }

/* The question before a removal has a made sky's name in it. */
.game :global(.confirm) { background: var(--soil); color: var(--cream); overflow-wrap: anywhere; }

mark {
  display: inline-block;
  padding: 0 0.7rem;
  border-radius: 1rem;
  background: var(--sun);
  color: var(--soil);
}

@media (max-width: 36rem) {
  h2.long { font-size: 1.1rem; }
  p { min-height: 3em; font-size: 0.95rem; }
}

@media (max-height: 30rem) {
  .game { grid-template-rows: auto auto minmax(11rem, 1fr) auto; }
}

/* On a phone that's on its side, the level's title shares a row with the top bar's buttons. */
@media (max-height: 30rem) and (min-width: 35rem) {
  .game { grid-template: auto minmax(11rem, 1fr) auto / minmax(0, 1fr) auto; }
  .intro { grid-area: 1 / 1; min-height: 5rem; padding-top: 0.3rem; }
  hgroup { justify-items: start; padding: 0 0 0.3rem 1rem; text-align: start; }
  h2 { font-size: 1.4rem; }
  h2.long { font-size: 1.1rem; }
  p { font-size: 0.9rem; }
}

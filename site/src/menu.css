header { display: flex; align-items: center; gap: 0.1rem; padding: 0.5rem 0.75rem 0.1rem 1.25rem; }
h1 { margin: 0 auto 0 0; font-size: 1.3rem; font-style: italic; font-weight: 500; line-height: 1; }
button { color: inherit; }
button:hover { background: rgb(255 255 255 / 0.15); }

@media (max-width: 36rem) {
  header { padding-inline: 0.75rem 0.25rem; }
  h1 { font-size: 1rem; }
  #skies { padding-inline: 0.4rem; }
}

/* On a phone that's on its side, the level's title takes the place of the game's, which is only read aloud. */
@media (max-height: 30rem) and (min-width: 35rem) {
  header { grid-area: 1 / 2; align-self: start; padding-inline: 0 0.25rem; }
  h1 { position: absolute; inset: 0 auto auto 0; width: 1px; height: 1px; overflow: hidden; opacity: 0; }
}

/* The card shares the title's cell of the grid, so it can cover neither the top bar nor the sky. */
.ending { grid-area: 1 / 1; z-index: 1; display: flex; justify-content: center; padding-inline: 0.6rem; }

section {
  display: flex;
  align-items: center;
  justify-content: center;
  gap: 0.5rem 1.5rem;
  padding: 0.75rem 1.4rem;
  border-radius: 1.1rem;
  background: var(--cream);
  box-shadow: 0 0.4rem 1.5rem rgb(30 14 40 / 0.35);
  color: var(--soil);
  font-size: 1.7rem;
  animation: arrive 0.35s ease-out;
}

h3 { margin: 0; font: 600 1.45rem/1.2 var(--font-heading); }
p { margin: 0; color: #664a3e; font-size: 0.95rem; }
button { flex: none; min-height: 2.6rem; background: #1668bd; color: #fff; font-size: 1rem; }
button:focus-visible { outline-color: #1668bd; }

@keyframes arrive { from { opacity: 0; translate: 0 -0.6rem; } }

@media (max-width: 36rem), (max-height: 30rem) {
  section { display: grid; gap: 0 0.7rem; padding: 0.4rem 0.8rem; font-size: 1.1rem; }
  h3 { font-size: 1.15rem; }
  p { font-size: 0.82rem; }
  button { grid-area: 1 / 2 / 3; padding-inline: 0.7rem; font-size: 0.9rem; }
}

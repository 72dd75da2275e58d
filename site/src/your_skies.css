ul { display: grid; grid-template-columns: minmax(0, 1fr); gap: 0.7rem; margin: 0; padding: 0; outline: none; }
li { display: flex; flex-wrap: wrap; align-items: center; gap: 0.3rem; margin: 0; }
p { flex: 1 0 100%; margin: 0; color: var(--muted-foreground); }

.sky {
  display: flex;
  flex: 1 1 20rem;
  align-items: center;
  justify-content: space-between;
  gap: 1rem;
  min-width: 0;
  min-height: 2.8rem;
  padding: 0.3rem 1rem;
  border-radius: 0.8rem;
  background: var(--morning);
  color: var(--cream);
  text-align: start;
  cursor: pointer;
}
.sky:hover { filter: brightness(1.15); }
.sky[aria-current="true"] { box-shadow: inset 0 0 0 2px var(--cream); }
.title { overflow: hidden; overflow-wrap: anywhere; white-space: pre-wrap; }

@media (max-width: 40rem) {
  li > :global(button:not(.plain)) { flex: auto; padding-inline: 0.5rem; }
}

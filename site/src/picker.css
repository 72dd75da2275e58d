.lead { display: flex; flex-wrap: wrap; align-items: center; justify-content: space-between; gap: 0.4rem; margin: 0; }
#earned { color: var(--muted-foreground); }
h3 { margin: 1rem 0 0.4rem; font-size: 0.75rem; letter-spacing: 0.08em; text-transform: uppercase; }

.tiles { display: grid; grid-template-columns: repeat(6, 1fr); gap: 0.5rem; }

.tile {
  display: grid;
  grid-template-rows: auto 1fr auto;
  justify-items: center;
  gap: 0.15rem;
  min-height: 6.4rem;
  padding: 0.5rem 0.25rem;
  border-radius: 0.8rem;
  color: var(--cream);
  text-align: center;
  white-space: normal;
  cursor: pointer;
}
.tile:hover { filter: brightness(1.15); }
.tile[aria-current="true"] { box-shadow: inset 0 0 0 2px var(--cream); }
.tile b { font: 600 1.4rem/1.1 var(--font-heading); }
.tile .title { align-self: center; font-size: 0.8rem; line-height: 1.15; }

.daily .tile { display: flex; align-items: center; gap: 1rem; width: 100%; min-height: 3.4rem; padding-inline: 1rem; }
.daily .title { margin-inline-end: auto; font-size: 0.95rem; }

.morning { background: var(--morning); }
.afternoon { background: linear-gradient(#7d3122, #a84e2c 60%, #bd6c2e); }
.evening { background: linear-gradient(#191b47, #43296a 60%, #8c4066); }

@media (max-width: 40rem) {
  .tiles { grid-template-columns: repeat(3, 1fr); }
}

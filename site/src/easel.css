.easel { display: grid; grid-template-columns: 3fr 2fr; align-items: start; gap: 0.6rem 1.25rem; }
.easel :global(canvas) { display: block; width: 100%; }

/* There's room for the largest sky, so no button moves as columns and layers come and go. */
.easel::before { content: ""; grid-area: 1 / 1; aspect-ratio: 260 / 220; }
#draft {
  grid-area: 1 / 1;
  place-self: center;
  width: calc(100% * var(--columns) / 6);
  border-radius: 0.6rem;
  background: linear-gradient(#39497f, #7a6c9f 40%, #d6908f 80%, #f7b98c);
}
.cells { display: grid; grid-template-columns: repeat(var(--columns), minmax(0, 1fr)); }
.cells.ground { border-radius: 0 0 0.6rem 0.6rem; }
.cells button {
  min-width: 0;
  min-height: 0;
  padding: 0;
  border: none;
  border-radius: 0.6rem;
  background: none;
  box-shadow: inset 0 0 0 1px rgb(255 240 220 / 0.2);
  cursor: pointer;
  touch-action: manipulation;
}
.cells button:focus-visible { outline: 3px solid var(--cream); outline-offset: -3px; }

.pieces { display: grid; gap: 0.5rem; }
.pieces p { margin: 0; color: var(--dust); font-size: 0.85rem; }
.choices { display: grid; grid-template-columns: repeat(5, minmax(0, 1fr)); gap: 0.25rem; }
.piece { position: relative; border-radius: 0.5rem; background: #7a6c9f; }
.ground { background: linear-gradient(#e9b783, #c88553); }

/* The radio button lies over its picture, and shows only as a ring. */
.piece input {
  position: absolute;
  inset: 0;
  width: 100%;
  height: 100%;
  margin: 0;
  border: none;
  border-radius: inherit;
  background: none;
  appearance: none;
  cursor: pointer;
}
.piece input::before { content: none; }
.piece input:checked { box-shadow: 0 0 0 3px var(--sun); }
.piece input:focus-visible { outline: 3px solid var(--cream); outline-offset: 3px; }

/* The pictures can't be seen without their backgrounds, so only the lines take the theme's colors.
   Each has the page's color beside it, to show against any part of the sky. */
@media (forced-colors: active) {
  #draft, .choices { forced-color-adjust: none; }
  .cells button, .piece input { box-shadow: inset 0 0 0 1px CanvasText, inset 0 0 0 2px Canvas; }
  .cells button:focus-visible { outline: 3px dashed Highlight; box-shadow: inset 0 0 0 5px Canvas; }

  .piece { --chosen: 0 0 0 2px CanvasText, inset 0 0 0 2px CanvasText, inset 0 0 0 3px Canvas; }
  .piece input:checked { box-shadow: var(--chosen); }
  .piece input:focus-visible { z-index: 1; outline: 3px dashed Highlight; }
  .piece input:checked:focus-visible { box-shadow: var(--chosen), 0 0 0 7px Canvas; }
}

@media (hover: hover) {
  .cells button:hover { background: rgb(255 255 255 / 0.18); }
}

@media (hover: none) {
  .keys { display: none; }
}

@media (max-width: 34rem) {
  .easel { grid-template-columns: minmax(0, 1fr); }
  .choices { grid-template-columns: repeat(7, minmax(0, 1fr)); }
}

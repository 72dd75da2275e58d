.stage { grid-column: 1 / -1; container-type: size; display: grid; place-items: end center; }

/* A cell is as large as the stage allows, leaving room for the arrows and the ground. */
#air {
  --arrow: clamp(2.1rem, 7cqw, 3.75rem);
  --tallest: calc(100cqh / (var(--layers) + 1.3));
  --cell-width: min((100cqw - 2 * var(--arrow)) / var(--columns), var(--tallest) * 1.3, 13rem);
  --cell-height: min(var(--tallest), var(--cell-width) * 1.25, 11rem);
  position: relative;
  width: calc(var(--cell-width) * var(--columns));
  height: calc(var(--cell-height) * var(--layers));
  margin-bottom: calc(var(--cell-height) * 1.3);
}

.layer { position: relative; height: var(--cell-height); }

.track {
  position: absolute;
  inset: 2px 0;
  border-radius: calc(min(var(--cell-width) / 1.14, var(--cell-height)) * 0.2);
  touch-action: none;
  user-select: none;
  transition: box-shadow 0.15s;
}
.track.free { cursor: grab; }
.track.free.chosen { outline: 3px solid var(--cream); outline-offset: -1px; }
.track.held { box-shadow: 0 0 0 2px rgb(255 246 230 / 0.8); cursor: grabbing; }

/* The whole end of a layer takes the click, though only the disc in it shows. */
.arrow {
  position: absolute;
  top: 0;
  display: grid;
  place-items: center;
  width: var(--arrow);
  height: 100%;
  padding: 0;
  outline: none;
  background: none;
  color: var(--cream);
  cursor: pointer;
}
.arrow.left { right: 100%; }
.arrow.right { left: 100%; }
.arrow:disabled { opacity: 0.25; cursor: default; }

.arrow :global(svg) {
  box-sizing: border-box;
  width: min(var(--arrow) * 0.76, var(--cell-height) * 0.9);
  height: auto;
  padding: calc(var(--arrow) * 0.12);
  border-radius: 50%;
  background: rgb(46 24 48 / 0.45);
  transition: background 0.15s, color 0.15s;
}
.arrow:focus-visible :global(svg) { outline: 3px solid var(--cream); outline-offset: 2px; }
.arrow.hinted :global(svg) { background: var(--sun); color: var(--soil); animation: beckon 1.2s infinite; }

@keyframes beckon {
  from { box-shadow: 0 0 0 0 rgb(255 216 77 / 0.8); }
  to { box-shadow: 0 0 0 1rem rgb(255 216 77 / 0); }
}

@media (prefers-reduced-motion: reduce) {
  .arrow.hinted :global(svg) { animation: none; }
}

@media (hover: hover) {
  .layer:hover .track.free:not(.held) { box-shadow: 0 0 0 2px rgb(255 246 230 / 0.45); }
  .arrow:enabled:hover :global(svg) { background: var(--cream); color: var(--soil); }
}

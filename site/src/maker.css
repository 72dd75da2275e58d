.maker { display: grid; grid-template-columns: minmax(0, 1fr); gap: 0.6rem; margin-top: 0.4rem; }
.maker:focus { outline: none; }
.row { --gap: 0.4rem; justify-content: space-between; }

#verdict { margin: 0; font: 600 1.25rem/1.2 var(--font-heading); }
.playable { color: #7fd99a; }

.stepper { display: flex; align-items: center; gap: 0.5rem; white-space: nowrap; }
.finish input { flex: 1 1 14rem; width: auto; min-width: 0; }

/* A phone shows the verdict, the cells and the pieces together, and scrolls to the rest. */
@media (max-width: 34rem) {
  :global(dialog:has(#verdict)) { padding: 1rem; }
  #verdict { font-size: 1rem; }
  .sizes > button, .finish :global(button) { flex: auto; }
  .stepper { gap: 0.2rem; font-size: 0.8rem; }
  .stepper button { width: 2.2rem; min-width: 0; }
}

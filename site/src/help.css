p { margin: 0; }
ul { display: grid; grid-template-columns: 1fr 1fr; gap: 0.7rem 1.5rem; margin: 1rem 0; padding: 0; }
li { display: flex; align-items: center; gap: 0.8rem; margin: 0; color: #e2cdbb; }
b { color: var(--cream); }
li :global(canvas) { flex: none; width: 4.6rem; border-radius: 0.7rem; background: linear-gradient(#8a6f9f, #e8a58c); }

/* Dry air can't be seen without its background. */
li :global(canvas) { forced-color-adjust: none; }

.keys { margin-top: 1rem; padding-top: 0.6rem; border-top: 1px solid #4d352e; }
.keys :global(dl) { display: grid; grid-template-columns: 1fr 1fr; gap: 0 2rem; margin: 0; }
.keys :global(kbd kbd) { border-color: #65483d; background: #432c26; color: var(--cream); }

@media (max-width: 40rem) {
  ul { grid-template-columns: 1fr; }
}

@media (hover: none) {
  .keys { display: none; }
}

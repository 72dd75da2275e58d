.modal { width: 46rem; max-width: calc(100vw - 1rem); background: var(--soil); color: var(--cream); }
header { display: flex; align-items: center; justify-content: space-between; }
h2 { margin: 0; font: 600 1.7rem/1.2 var(--font-heading); }
header + div { margin-top: 0; }

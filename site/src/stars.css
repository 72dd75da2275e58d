.stars, .stars span { display: inline-flex; gap: 0.08em; }
.stars :global(svg) { width: 1em; height: 1em; opacity: 0.3; }
.earned :global(svg) { color: #e59a12; fill: #ffc933; opacity: 1; }

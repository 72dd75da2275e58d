/* It takes a line of its own, after all the buttons in its row. */
.shared { flex: 1 0 100%; order: 1; min-width: 0; }
p { min-height: 1.5em; margin: 0; color: var(--dust); font-size: 0.85rem; }
textarea { width: 100%; min-height: 0; word-break: break-all; resize: none; }

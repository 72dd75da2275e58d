@import "stet/look";

@palette { color: #3aa0e8; gray: warm }

:root {
  --radius: 12px;
  --font-heading: "Iowan Old Style", "Palatino Linotype", Palatino, Georgia, "Liberation Serif", serif;
  --cream: #fff6e6;
  --soil: #2e1d1a;
  background: var(--soil);
}

/* The page fills the window. The canvas lies behind it, and the stage takes the height that's left. */
.game {
  position: relative;
  isolation: isolate;
  display: grid;
  grid-template: auto auto minmax(15rem, 1fr) auto / minmax(0, 1fr);
  min-height: 100dvh;
  color: var(--cream);
}

#scenery { position: absolute; inset: 0; z-index: -1; width: 100%; height: 100%; }

.intro { position: relative; min-height: 5.25rem; padding: 0 1rem 0.75rem; }
.intro hgroup { text-align: center; }
.intro.covered hgroup { opacity: 0; }
.intro h2 { font-size: clamp(1.5rem, 4.6vmin, 2.4rem); font-family: var(--font-heading); font-weight: 600; }
.intro hgroup p { max-width: 52rem; margin: 0.2rem auto 0; color: inherit; font-size: 1.05rem; text-wrap: balance; }

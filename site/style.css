@import "stet/look";

@palette { color: #3aa0e8; gray: warm }

:root {
  --radius: 12px;
  --font-heading: "Iowan Old Style", "Palatino Linotype", Palatino, Georgia, "Liberation Serif", serif;
  --cream: #fff6e6;
  --soil: #2e1d1a;
  background: var(--soil);
}

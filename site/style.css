@import "stet/look";

@palette { color: #3aa0e8; gray: warm }

:root {
  --radius: 12px;
  --font-heading: "Iowan Old Style", "Palatino Linotype", Palatino, Georgia, "Liberation Serif", serif;
  --cream: #fff6e6;
  --soil: #2e1d1a;
  background: var(--soil);
}

/* index.html shows this in place of the game. */
#no-webassembly {
  max-width: 30rem;
  margin: 0 auto;
  padding: 25vh 1.5rem 0;
  color: var(--cream);
  font: 1.3rem/1.4 var(--font-heading);
  text-align: center;
}

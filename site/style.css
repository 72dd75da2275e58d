@import "stet/look";

@palette { color: #3aa0e8; gray: warm }

:root {
  --radius: 12px;
  --font-heading: "Iowan Old Style", "Palatino Linotype", Palatino, Georgia, "Liberation Serif", serif;
  --cream: #fff6e6;
  --dust: #d3b9a5;
  --soil: #2e1d1a;
  --sun: #ffd84d;
  --morning: linear-gradient(#39497f, #6d5f94 60%, #a8687a);
  background: var(--soil);
}

/* index.html shows this in place of the game. */
#no-webassembly {
  max-width: 30rem;
  margin: 0 auto;
  padding: 25vh 1.5rem 0;
  color: var(--cream);
  font: 1.3rem/1.4 var(--font-heading);
  text-align: center;
}

@import "stet/look";

@palette { color: #1f6159; gray: warm }

:root {
  --font-size: 15px;
  --font-heading: "Iowan Old Style", Charter, Georgia, "Liberation Serif", serif;
  --paper: light-dark(#f7f3ea, #161513);

  /* Each standing has one color wherever it's drawn. */
  --safe: light-dark(#c98a0b, #f0b93f);
  --open: light-dark(#2a8075, #58b8aa);
  --out: light-dark(#cfc8ba, #4f4b44);
}

body { background: var(--paper) }
h1, h2, h3, p { margin: 0 }

.sheet { display: grid; grid-template-columns: minmax(0, 1fr); gap: 1.25rem; max-width: 76rem; margin: 0 auto; padding: 1.25rem clamp(0.75rem, 3vw, 2rem) 3rem }

.panel { padding: clamp(1rem, 2.2vw, 1.5rem); border: 1px solid var(--border); border-radius: 14px; background: var(--card) }

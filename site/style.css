@import "stet/look";

@palette { color: #1f6159; gray: warm }

:root {
  --font-size: 15px;
  --font-heading: "Iowan Old Style", Charter, Georgia, "Liberation Serif", serif;
  --paper: light-dark(#f7f3ea, #161513);

  /* Each standing has one color wherever it's drawn. */
  --safe: light-dark(#c98a0b, #f0b93f);
  --open: light-dark(#2a8075, #58b8aa);
  --out: light-dark(#cfc8ba, #4f4b44);
}

html, body { background: var(--paper) }
h2, h3 { font-family: var(--font-heading) }
h2 { font-size: 1.5rem }
h1, h2, h3, p { margin: 0 }

.panel { --background: var(--card); padding: clamp(1rem, 2.2vw, 1.5rem); border: 1px solid var(--border); border-radius: 14px; background: var(--card) }

@media (min-width: 700px) {
  .panel td.wrap { padding-block: 0.55rem }
}

.safe { --tone: var(--safe) }
.open { --tone: var(--open) }
.out { --tone: var(--out) }

.eyebrow { color: var(--primary-text); font-size: 0.78rem; font-weight: 700; letter-spacing: 0.07em; text-transform: uppercase }

.standing { font-weight: 600; white-space: nowrap }
.standing::before { content: ""; display: inline-block; width: 0.65em; height: 0.65em; margin-inline-end: 0.45em; border-radius: 50%; background: var(--tone) }

dialog.roomy { width: min(44rem, 100vw - 1.5rem); max-width: none }

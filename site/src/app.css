.sheet, main { display: grid; grid-template-columns: minmax(0, 1fr); gap: 1.25rem }
.sheet { max-width: 78rem; margin: 0 auto; padding: 1rem clamp(0.75rem, 3vw, 2rem) 1.5rem }

header { display: flex; flex-wrap: wrap; align-items: center; gap: 0.5rem 1.5rem; min-height: 2.5rem }
.name { display: flex; flex: 1; align-items: center; gap: 0.55rem; font: 600 1.15rem var(--font-heading); white-space: nowrap }
.name > :global(svg) { width: 1.5rem; height: 1.5rem; color: var(--primary-text) }

@media (max-width: 700px) {
  header { column-gap: 0 }
  .screens { flex: 1 0 100%; order: 1 }
}

@media print {
  .screens, .more { display: none }
}

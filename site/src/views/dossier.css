header { display: grid; grid-template-columns: minmax(0, 1fr); gap: 0.4rem }
.part { display: grid; gap: 0.6rem; padding-top: 1rem; border-top: 1px solid var(--border) }
.heading { display: flex; justify-content: space-between; gap: 1rem }
h3 { font: 600 0.95rem var(--font-sans) }
.sum { white-space: nowrap }

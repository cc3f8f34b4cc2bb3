header { display: grid; grid-template-columns: minmax(0, 1fr); gap: 0.4rem }
.part { display: grid; gap: 0.6rem; padding-top: 1rem; border-top: 1px solid var(--border) }
.heading { display: flex; justify-content: space-between; gap: 1rem }
h3 { font: 600 0.95rem var(--font-sans) }
.sum { white-space: nowrap }

.details { display: grid; grid-template-columns: fit-content(35%) minmax(0, 1fr); gap: 0.4rem 1rem; align-items: baseline; margin: 0 0 1rem; overflow-wrap: anywhere }
.details dt { color: var(--muted-foreground) }
.details dd { margin: 0; white-space: pre-wrap }

/* An open dialog is printed in place of the page. */
@media print {
  .details { display: none }
}

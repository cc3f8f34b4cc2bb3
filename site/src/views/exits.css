.exits { display: grid; gap: 0.9rem }
.exit { display: grid; grid-template-columns: 4rem minmax(0, 1fr) minmax(0, 1.2fr); gap: 0.4rem 1.5rem; padding-top: 0.9rem; border-top: 1px solid var(--border); break-inside: avoid }
.people { display: flex; flex-wrap: wrap; align-content: start; gap: 0.3rem }

@media (max-width: 700px) {
  .exit { grid-template-columns: minmax(0, 1fr) }
}

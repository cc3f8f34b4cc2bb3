.tie { display: grid; gap: 1rem }
.contenders { display: grid; grid-template-columns: repeat(auto-fit, minmax(min(20rem, 100%), 1fr)); gap: 0.75rem }
.contender { --answer-size: 1rem; display: grid; align-content: start; gap: 0.9rem; padding: 1rem; border: 1.5px solid var(--border); border-radius: 12px }
.picked { border-color: var(--safe); background: color-mix(in srgb, var(--safe) 6%, transparent) }
h3 { font-size: 1.25rem }
h4 { display: flex; justify-content: space-between; gap: 1rem; margin: 0 0 0.2rem; color: var(--muted-foreground); font: 0.85rem var(--font-sans) }
h4 b { color: var(--foreground) }

@media print {
  button { display: none }
}

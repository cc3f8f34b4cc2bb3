.rounds { display: grid; grid-template-columns: repeat(auto-fit, minmax(13.5rem, 1fr)); gap: 1rem 1.5rem; margin: 0; padding: 0; list-style: none }
li { display: grid; gap: 0.35rem; margin: 0; font-variant-numeric: tabular-nums }
.title { overflow: hidden; color: var(--muted-foreground); font-size: 0.85rem; text-overflow: ellipsis; white-space: nowrap }
[aria-current] .title { color: var(--foreground); font-weight: 600 }

.meter { display: flex; height: 0.5rem; overflow: hidden; border-radius: 1rem; background: var(--card); box-shadow: 0 0 0 1px var(--border) }
.read { background: var(--open) }
.skipped { background: repeating-linear-gradient(-45deg, var(--out) 0 3px, transparent 3px 6px) }

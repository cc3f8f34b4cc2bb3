.field { display: flex; flex: 1; flex-direction: column; gap: 1.25rem; margin: 0 }

.counts { display: flex; justify-content: space-between; gap: 1rem; margin: 0 }
.counts > div { flex: 1; padding-inline-start: 0.7rem; border-inline-start: 4px solid var(--tone) }
dt { color: var(--muted-foreground); font-size: 0.85rem; font-weight: 400; white-space: nowrap }
dd { margin: 0; font: 600 2rem/1.1 var(--font-heading); font-variant-numeric: lining-nums tabular-nums }

.plot { position: relative; flex: 1 0 14rem; margin-left: 2rem; border-block: 1px solid var(--border) }
.tick { position: absolute; right: calc(100% + 0.4rem); bottom: 0; translate: 0 50%; color: var(--muted-foreground); font-size: 0.75rem }
.tick.top { bottom: 100% }

/* The padding keeps a bar visible once its total is exact, and it has no height. It also closes
   the seams between neighbors. */
.bar { position: absolute; box-sizing: content-box; margin-bottom: -2px; padding: 2px 0.3px 2px 0; background: var(--tone) }
.spaced { border-radius: 3px; scale: 0.8 1 }
.untouched.open { opacity: 0.22 }

.line { position: absolute; inset-inline: 0; border-top: var(--stroke) }
.ceiling { --stroke: 1.5px dashed var(--safe) }
.floor { --stroke: 1.5px solid var(--foreground) }

figcaption { display: flex; flex-wrap: wrap; gap: 0.35rem 1.25rem; margin: 0; color: var(--foreground); font-size: 0.85rem }
.key::before { content: ""; display: inline-block; width: 1.2rem; margin-inline-end: 0.4rem; border-top: var(--stroke); vertical-align: middle }

@media (prefers-reduced-motion: no-preference) {
  .bar, .line { transition: all 0.2s ease-out }
}

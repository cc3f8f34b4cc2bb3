.answer { margin: 0; padding: 0; border: 0; color: inherit; font: var(--answer-size, 1.05rem) / 1.6 var(--font-heading); white-space: pre-wrap; overflow-wrap: anywhere }
.redacted { border-radius: 2px; background: var(--foreground); color: var(--foreground); font-size: 0.85em }

.guidance { margin: 0; padding: 0.7rem 1rem 0.7rem 2rem; border-radius: 10px; background: var(--paper); color: var(--muted-foreground); font-size: 0.9rem }

.picker { display: flex; flex-wrap: wrap; gap: 0.5rem }
.picker form { display: flex; flex: 1 0 100%; flex-direction: row; gap: 0.5rem }
.picker input { width: 8rem }
.mark { flex: 1; min-width: 2.4rem; height: var(--mark-height, 2.4rem); padding: 0; border-radius: 10px; font: 600 calc(var(--mark-height, 2.4rem) * 0.42) var(--font-heading) }
.mark[aria-pressed="true"] { border-color: var(--primary); background: var(--primary); color: var(--primary-foreground) }

@media (hover: hover) {
  .mark:hover:not([aria-pressed="true"]) { border-color: var(--primary); background: var(--selected) }
}

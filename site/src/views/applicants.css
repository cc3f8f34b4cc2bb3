.range { display: inline-flex; align-items: center; gap: 0.75rem }
.track { position: relative; width: 9rem; height: 0.5rem; border-radius: 1rem; background: var(--secondary) }
.span { position: absolute; inset-block: 0; box-sizing: content-box; margin-left: -2px; padding-inline: 2px; border-radius: 2px; background: var(--tone) }
.floor { position: absolute; inset-block: -0.25rem; border-left: 1px solid var(--foreground) }
.reason { font-size: 0.9rem }
.total { white-space: nowrap }

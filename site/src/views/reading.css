.reading { display: grid; grid-template-columns: minmax(0, 7fr) minmax(0, 5fr); gap: 1.25rem }
.across { grid-column: 1 / -1 }
.side { position: sticky; top: 1rem; display: flex; max-height: max(100dvh - 11rem, 28rem) }

@media (max-width: 860px) {
  .reading { grid-template-columns: minmax(0, 1fr) }
  .across { order: 1 }
  .side { position: static }
}

.card-face { --answer-size: clamp(1.1rem, 1.7vw, 1.3rem); --mark-height: 3.4rem; display: flex; flex-direction: column; gap: 1rem; outline: none; box-shadow: 0 12px 32px -20px #0005 }
h2 { font-size: clamp(1.25rem, 2.2vw, 1.6rem); overflow-wrap: anywhere }
hgroup { scroll-margin-top: 2rem }
footer { min-height: 2rem }

/* Short answers leave the marks in one place, and a long one scrolls behind them. */
.text { flex: 1 0 auto; min-height: clamp(9rem, 100dvh - 33rem, 24rem); padding-top: 1rem; border-top: 1px solid var(--border) }
.marks { position: sticky; bottom: 0; margin-block: -1rem -0.6rem; padding-block: 1rem 0.6rem; background: linear-gradient(transparent, var(--card) 0.9rem) }

.over { flex: 1; display: grid; place-content: center; justify-items: center; gap: 0.9rem; min-height: 18rem; text-align: center }
.over > :global(svg) { width: 3rem; height: 3rem; color: var(--safe); stroke-width: 1.4 }

@media (prefers-reduced-motion: no-preference) {
  .arrives { animation: arrive 0.3s ease-out }
}

@keyframes arrive {
  from { opacity: 0.2; translate: 0 0.5rem }
}

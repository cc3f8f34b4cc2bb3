.awards, .result { display: grid; grid-template-columns: minmax(0, 1fr); gap: 1.25rem }
header { display: flex; flex-wrap: wrap; align-items: center; justify-content: space-between; gap: 1rem }
h2 { font-size: clamp(1.5rem, 3vw, 2.1rem) }

.seats { display: grid; grid-template-columns: repeat(auto-fill, minmax(clamp(8.5rem, 16vw, 12.5rem), 1fr)); gap: 0.75rem; margin: 0; padding: 0; list-style: none }
li { display: grid; min-height: 6rem; margin: 0; break-inside: avoid }
.vacant { place-content: center; border: 1.5px dashed var(--out); border-radius: 12px; color: var(--muted-foreground) }

.winner {
  display: grid;
  place-content: start center;
  justify-items: center;
  gap: 0.1rem;
  padding: 0.8rem;
  border: 1px solid color-mix(in srgb, var(--safe) 45%, transparent);
  border-radius: 12px;
  background: linear-gradient(color-mix(in srgb, var(--safe) 18%, transparent), color-mix(in srgb, var(--safe) 4%, transparent));
  text-align: center;
}
.winner:hover { border-color: var(--safe) }
.winner > :global(svg) { width: 1.5rem; height: 1.5rem; color: var(--safe) }
.winner strong { font: 600 1.25rem/1.25 var(--font-heading); overflow-wrap: anywhere }
.winner small { color: var(--muted-foreground) }
.namesake { margin-top: 0.3rem; font-size: 0.85rem; font-weight: 600 }

@media (prefers-reduced-motion: no-preference) {
  .winner strong { animation: unveil 0.7s ease-out }
}

@keyframes unveil {
  from { opacity: 0.2; filter: blur(6px) }
}

@media print {
  .buttons { display: none }
}

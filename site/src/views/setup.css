.setup { display: grid; grid-template-columns: repeat(2, minmax(0, 1fr)); gap: 1.25rem; max-width: none }
.paste { display: grid; grid-row: span 4; grid-template: subgrid / minmax(0, 1fr); gap: 0.75rem; align-items: start }
.paste .alert { flex-basis: 100% }

.step { display: flex; align-items: center; gap: 0.6rem; font: 600 1.25rem var(--font-heading) }
.step::before {
  content: attr(data-number) / "";
  display: grid;
  place-items: center;
  width: 1.6rem;
  height: 1.6rem;
  border-radius: 50%;
  background: var(--selected);
  color: var(--primary-text);
  font: 700 0.85rem var(--font-sans);
}

textarea { field-sizing: fixed; width: 100%; height: 9.5rem; white-space: pre; font: 0.8rem/1.7 ui-monospace, monospace }

.names { flex-basis: 100%; min-width: 0; margin-top: 0.75rem; overflow-wrap: anywhere }
.names legend { font-weight: 600 }
.names .row { gap: 0.4rem 1.25rem }
.namesakes { display: grid; gap: 0.3rem }
.namesakes ul { margin: 0; padding: 0; list-style: none; font-weight: 600 }

.choice { grid-column: 1 / -1 }
.last { grid-column: 1 / -1; display: grid; grid-template-columns: 8rem minmax(0, 1fr) auto; gap: 1rem 2rem; align-items: center }
.last label { align-self: start; gap: 0.6rem }
.review { display: grid; gap: 0.4rem; overflow-wrap: anywhere }
.review ul { margin: 0 }

@media (max-width: 760px) {
  .setup, .last { grid-template-columns: minmax(0, 1fr) }
}

form { max-width: none }
.order { display: grid; gap: 0.6rem; min-width: 0; margin: 0; padding: 0; border: 0 }
legend { margin-bottom: 0.5rem; padding: 0; font-weight: 600 }
.order > .row { gap: 0.6rem 1.5rem }

.size label { display: flex; align-items: center; gap: 0.5rem; white-space: nowrap }
.size input { width: 4.5rem }

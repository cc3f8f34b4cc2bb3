.revised { display: grid; gap: 0.9rem }
ul { margin: 0; padding: 0; list-style: none }
li { margin: 0; padding-block: 0.55rem; border-top: 1px solid var(--border); overflow-wrap: anywhere; break-inside: avoid }
li:last-child { padding-bottom: 0 }

.excerpt { display: -webkit-box; -webkit-box-orient: vertical; -webkit-line-clamp: 3; overflow: hidden; font: 1rem/1.45 var(--font-heading); overflow-wrap: anywhere }
.question { display: block; min-width: 11rem; font-size: 0.9rem }
.given { display: inline-grid }
.given strong { font: 600 1.3rem var(--font-heading) }
h2:focus { outline: none }

.unreadable { display: flex; flex-wrap: wrap; align-items: center; justify-content: space-between; gap: 0.5rem 1rem }
.hero { display: grid; grid-template-columns: repeat(2, minmax(0, 1fr)); gap: 1.25rem; align-items: center; margin-block: 0.5rem 1rem }
.pitch { display: grid; gap: 1.25rem; max-width: 32rem }
h1 { font-size: clamp(2.2rem, 4.6vw, 3.6rem); line-height: 1.05; letter-spacing: -0.02em }
.pitch > p { color: var(--muted-foreground); font-size: 1.1rem }
.pitch .row button { height: 2.8rem; padding-inline: 1.1rem }
.preview { display: grid; gap: 1rem; box-shadow: 0 16px 40px -24px #0006 }

@media (max-width: 760px) {
  .hero { grid-template-columns: minmax(0, 1fr) }
}

.asking { display: grid; grid-template-columns: minmax(0, 1fr) 22rem; align-items: start; gap: 1.25rem }
.asking > form { display: grid; gap: 1rem; max-width: none; padding: clamp(1rem, 2.5vw, 1.75rem) }
.asking h1 { margin: 0; letter-spacing: 0 }
.asking > aside { display: grid; gap: 1.25rem; overflow-wrap: anywhere }
.asking > aside > .card { --gap: 0.6rem }
.asking > aside h2 { font-size: 1.05rem }

.verdict { padding: 0.85rem 1rem; border-radius: var(--radius); background: var(--success-soft); overflow-wrap: anywhere }
.verdict strong { color: var(--success) }
.verdict.missed { background: var(--destructive-soft) }
.verdict.missed strong { color: var(--destructive) }
.verdict p { margin: 0.25rem 0 0; white-space: pre-line }

@media (max-width: 56rem) {
  .asking { grid-template-columns: minmax(0, 1fr) }
}

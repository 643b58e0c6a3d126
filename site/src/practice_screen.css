.practice { display: grid; grid-template-columns: minmax(0, 1fr) 22rem; align-items: start; gap: 1.25rem }
.practice > form { display: grid; gap: 1rem; max-width: none; padding: clamp(1rem, 2.5vw, 1.75rem) }
.practice h1 { margin: 0; letter-spacing: 0 }
.practice > aside { display: grid; gap: 1.25rem; overflow-wrap: anywhere }
.practice > aside > .card { --gap: 0.6rem }
.practice > aside h2 { font-size: 1.05rem }

.verdict { padding: 0.85rem 1rem; border-radius: var(--radius); background: var(--success-soft); overflow-wrap: anywhere }
.verdict strong { color: var(--success) }
.verdict.missed { background: var(--destructive-soft) }
.verdict.missed strong { color: var(--destructive) }
.verdict p { margin: 0.25rem 0 0; white-space: pre-line }

.scores { padding: 1rem 0.75rem; text-align: center }
.scores p { font-size: 0.9rem; color: #ffffffbf }

@media (max-width: 56rem) {
  .practice { grid-template-columns: minmax(0, 1fr) }
}

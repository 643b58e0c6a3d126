.tallies { margin-block-end: 1.5rem; display: grid; grid-template-columns: repeat(4, 1fr); gap: 1rem; padding: clamp(1rem, 2.5vw, 1.5rem) clamp(1rem, 3vw, 2rem) }
.tallies > div { display: flex; flex-direction: column-reverse; justify-content: flex-end }
.tallies dt { color: #ffffffcc }
.tallies dd { font-size: 2.5rem; font-weight: 700; line-height: 1.1; color: white }
.tallies :is(.certain, .confirmed) dd { color: var(--success) }
.tallies .possible dd { color: var(--warning) }

.group-tallies > li { flex-wrap: nowrap; align-items: center }
.group-tallies progress { flex: none; width: clamp(3rem, 10vw, 7rem) }
.group-tallies small { flex: none }
.most-missed > li { flex-wrap: nowrap; align-items: start }
.most-missed a { font-weight: 500 }

@media (max-width: 40rem) {
  .tallies { grid-template-columns: repeat(2, 1fr) }
}

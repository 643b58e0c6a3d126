.draws { display: grid; gap: 1.25rem; grid-template-columns: repeat(auto-fit, minmax(min(100%, 20rem), 1fr)) }
.draws > div { display: grid; grid-template-rows: auto auto 1fr auto; justify-items: start; gap: 0.6rem; padding: 1.5rem }
.draws > div > * { margin: 0 }
.draws > div > :global(svg) { width: 2rem; height: 2rem; color: var(--primary-text) }
.draws > div > button { margin-block-start: 0.5rem }
.draws > .sky > p { color: #ffffffbf }
.draws > .sky > button { color: #0a0f2c; background: white }

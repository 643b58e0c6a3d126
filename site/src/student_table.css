.student { display: inline-flex; align-items: center; gap: 0.6rem; font-weight: 600; color: inherit; text-decoration: none }
.student > .name { max-width: 14rem; overflow: hidden; text-overflow: ellipsis }
.confirmed { display: inline-flex; align-items: center; gap: 0.5rem }

.range { display: inline-flex; align-items: center; gap: 1px; width: 13rem; max-width: 100%; height: 1.25rem; vertical-align: middle }
.range > span { position: relative; flex: 1; height: 0.7rem; background: var(--accent) }
.range > .sure { background: var(--success-mark) }
.range > .lucky { height: 0.3rem; background: var(--warning-mark) }
.range > .pass-mark::after { content: ""; position: absolute; z-index: 1; top: calc(50% - 0.625rem); inset-inline-end: -2px; width: 2px; height: 1.25rem; background: var(--foreground) }

/* In a column, the numbers line up on the right, and the bar makes room for them. */
@media (width > 48rem) {
  .confirmed { flex-direction: row-reverse }
  .range { width: clamp(7rem, 100vw - 64rem, 13rem) }
}

/* A phone on its side has room for the scores, or for the bar that repeats them. */
@media (48rem < width < 60rem) {
  .students :global(:is(th, td):nth-child(3)) { display: none }
}

.review { width: 100%; max-width: 46rem; margin-inline: auto }
.outcome { display: grid; justify-items: start; gap: 0.5rem; margin-block-end: 1rem; padding: clamp(1.25rem, 3vw, 2rem) }
.outcome h1 { font-size: 3.25rem; line-height: 1.1 }
.outcome > p:not(.eyebrow) { margin-block-end: 0.5rem; font-size: 1.15rem; font-weight: 600 }

.review li { flex-wrap: nowrap; align-items: start; padding-block: 1rem; overflow-wrap: anywhere }
.review li > :global(svg) { flex: none; width: 1.4rem; height: 1.4rem; color: var(--success) }
.review li.missed > :global(svg) { color: var(--destructive) }
.review li h2 { margin: 0; font-size: 1.05rem; white-space: pre-line }
.review li p { margin: 0.25rem 0 0 }

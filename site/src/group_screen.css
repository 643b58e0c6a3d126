.questions { display: grid; gap: 1rem; grid-template-columns: repeat(auto-fill, minmax(min(100%, 26rem), 1fr)) }
.questions > article { --gap: 0.6rem; align-content: start; overflow-wrap: anywhere }
.tools { --gap: 0.25rem; margin-block: -0.4rem -0.2rem }
.tools > .code { margin-inline-end: 0.4rem }
.prompt { font-size: 1.05rem; white-space: pre-line }
.options { display: grid; gap: 0.3rem; margin: 0; padding: 0; list-style: none; color: var(--muted-foreground) }
.options > li { position: relative; padding-inline-start: 1.6rem }
.options > li:not(.right)::before { content: "–"; position: absolute; inset-inline-start: 0.3rem }
.options > .right { color: var(--success); font-weight: 600 }
.options :global(svg) { position: absolute; inset-inline-start: 0; top: 0.2rem }

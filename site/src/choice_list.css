.question { display: grid; gap: 0.5rem; min-width: 0; max-width: none; margin: 0; padding: 0; border: 0; overflow-wrap: anywhere }
.question > legend { margin-block-end: 1rem; padding: 0; font-size: 1.25rem; font-weight: 600; line-height: 1.35; white-space: pre-line; color: var(--foreground) }

.choice { --tone: var(--primary); position: relative; max-width: none; display: flex; align-items: center; gap: 0.75rem; margin: 0; padding: 0.7rem 0.85rem; border: 1px solid var(--border); border-radius: var(--radius); font-size: 1rem; font-weight: 400; color: var(--foreground); opacity: 1 }
.choice > input { position: absolute; inset: 0; width: 100%; height: 100%; margin: 0; opacity: 0; cursor: inherit }
.question:enabled > .choice { cursor: pointer }
.question:enabled > .choice:hover { border-color: var(--tone) }
.choice:has(:focus-visible) { outline: 2px solid var(--ring); outline-offset: 1px }
.choice.right { --tone: var(--success) }
.choice.wrong { --tone: var(--destructive) }
.choice:is(.chosen, .right) { border-color: var(--tone); background: color-mix(in srgb, var(--tone) 9%, transparent) }
.choice > :global(svg) { flex: none; color: var(--tone) }

.letter { flex: none; display: grid; place-items: center; width: 1.75rem; height: 1.75rem; border-radius: 50%; font: 600 0.85rem var(--font-code); background: var(--secondary) }
.choice:is(.chosen, .right) > .letter { color: var(--background); background: var(--tone) }
.words { flex: 1 }

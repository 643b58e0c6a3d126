.choice-fields { display: grid; gap: 0.5rem }
.choice-fields :global(label) { display: flex; flex-flow: row nowrap; justify-content: space-between; align-items: center; white-space: nowrap }
.choice-fields :global(input) { flex: none; width: calc(100% - 5rem) }
.choice-fields > small { color: var(--muted-foreground) }
.alert { margin-block: 0 }

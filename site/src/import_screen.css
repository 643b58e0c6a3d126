.import { display: grid; grid-template-columns: minmax(0, 3fr) minmax(0, 2fr); align-items: start; gap: 1.25rem; max-width: none }
.import > textarea { field-sizing: fixed; width: 100%; height: 62vh; max-height: none; font: 0.875rem / 1.5 var(--font-code) }
.import .list { max-height: 44vh; overflow-y: auto }
.import .list:empty { display: none }
.added { margin: 0.15rem 0 0; font-size: 0.875rem; font-weight: 600 }
.skipped { max-height: 20vh; margin: 0; padding: 0; overflow-y: auto; overflow-wrap: anywhere; list-style: none; font-size: 0.875rem }

@media (max-width: 52rem) {
  .import { grid-template-columns: minmax(0, 1fr) }
  .import > textarea { height: 40vh }
}

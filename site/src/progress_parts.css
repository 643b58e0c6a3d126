.panel { display: grid; grid-template-columns: repeat(auto-fit, minmax(min(100%, 21rem), 1fr)); align-items: center; gap: 1rem 2.5rem; padding: clamp(1.25rem, 3vw, 2.25rem) }
.summary { display: grid; gap: 0.5rem }
.summary h2 { font-size: clamp(1.35rem, 2.5vw, 1.8rem) }
.advice { color: #ffffffbf }
.summary > .figures { display: flex; flex-wrap: wrap; gap: 0.5rem clamp(1rem, 2.5vw, 2.25rem); margin-block: 0.75rem }
.figures dt { font-size: 0.85rem; font-weight: 500; color: #ffffffbf }
.figures dt.sure { color: var(--success) }
.figures dt.lucky { color: var(--warning) }
.figures dd { font-size: 1.4rem; font-weight: 650; font-variant-numeric: tabular-nums; color: white }

.confirmation { display: flex; flex-wrap: wrap; align-items: center; gap: 0.75rem 2.25rem }
.confirmation > div { flex: 1 1 20rem }
.confirmation h2 { display: flex; align-items: center; gap: 0.4rem; margin: 0; font-size: 1.15rem }
.confirmation p { margin: 0.25rem 0 0; font-size: 0.9rem }
.confirmation dl { display: flex; flex-wrap: wrap; gap: 0.5rem 2rem; margin: 0 }
.confirmation dt { font-size: 0.85rem; font-weight: 500; color: var(--muted-foreground) }
.confirmation dd { margin: 0; font-size: 1.4rem; font-weight: 650; font-variant-numeric: tabular-nums; color: var(--foreground) }

.legend-row { margin-block: 2rem 1.1rem }
.legend-row h2 { margin: 0 }
.legend { display: flex; flex-wrap: wrap; gap: 0.25rem 1rem; margin-block: 0; padding: 0; list-style: none; font-size: 0.85rem; color: var(--muted-foreground) }
.legend li { display: flex; align-items: center; gap: 0.35rem; margin: 0 }

.groups { display: grid; gap: 0.9rem 0.75rem; grid-template-columns: repeat(auto-fill, minmax(min(100%, 16.5rem), 1fr)); margin: 0; padding: 0; list-style: none }
.groups > li { position: relative; display: grid; grid-template-rows: auto 1fr auto; gap: 0.6rem; margin: 0; padding: 1rem; overflow-wrap: anywhere }
.groups > li > .row { --gap: 0.4rem }
.groups > li.nearest, .groups > li:has(a:hover) { border-color: var(--primary) }
.groups a::after { content: ""; position: absolute; inset: 0 }
.worth.sure { font-weight: 600; color: var(--success) }
.worth.lucky { font-weight: 600; color: var(--warning) }
.up-next { position: absolute; top: -0.6rem; inset-inline-start: 1rem; padding-inline: 0.45rem; border-radius: 0.3rem; font-size: 0.75rem; font-weight: 600; color: var(--primary-foreground); background: var(--primary) }

.pips { display: flex; flex-wrap: wrap; align-items: center; gap: 0.4rem }
.left { margin-inline-start: auto }

/* Each standing has a shape of its own, for those who can't tell the colors apart. */
.pip { position: relative; flex: none; width: 0.95rem; height: 0.95rem; border: 2px solid var(--input); border-radius: 50% }
.pip.unseen { border-width: 1px }
.pip.changed { border-style: dotted; border-color: var(--primary-text) }
.pip.missed { border-color: var(--destructive); background: linear-gradient(135deg, transparent 41%, var(--destructive) 42% 58%, transparent 59%) }
.pip.halfway { border-color: var(--success-mark); background: linear-gradient(90deg, var(--success-mark) 50%, transparent 50%) }
.pip.mastered { border-color: var(--success-mark); background: var(--success-mark) }
.pip.confirmed { border-color: var(--success); border-radius: 0.2rem; background: var(--success) }
.pip.confirmed::after { content: ""; position: absolute; inset: 0 28% 20%; border: solid var(--background); border-width: 0 2px 2px 0; rotate: 45deg }
.pip.current { outline: 2px solid var(--foreground); outline-offset: 1px }

.sheet { display: grid; gap: 1rem; width: 100%; max-width: 46rem; margin-inline: auto }
.sheet > h1, .answered { margin: 0 }
.sheet > article { --gap: 0.6rem }

/* On a phone, the look's bars include one along the bottom, which this has to clear. */
.bar { position: sticky; bottom: calc(var(--look-bars) - 2.5rem); padding: 0.75rem 1rem; box-shadow: 0 4px 24px #0003 }
.answered { font-weight: 600 }
.bar > .alert { flex-basis: 100%; max-width: none; margin: 0 }

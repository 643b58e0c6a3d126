.sheet { display: grid; gap: 1rem; width: 100%; max-width: 46rem; margin-inline: auto }
.sheet > h1, .answered { margin: 0 }
.sheet > article { --gap: 0.6rem }
.bar { position: sticky; bottom: 0.75rem; padding: 0.75rem 1rem; box-shadow: 0 4px 24px #0003 }
.answered { font-weight: 600 }

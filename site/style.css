@import "stet/look";

/* The build works out the page's colors from this one. `stet doc PAGE-PARTS.look` has the other settings, and the classes. */
@palette { color: #4152d6 }

:root {
  --radius: 0.625rem;
  --font-size: 15px;
  --font-code: ui-monospace, "SF Mono", Menlo, Consolas, "DejaVu Sans Mono", monospace;
}

/* A panel of night sky. It goes with the class `dark`, which sets the colors of what's in it. */
.sky {
  color: var(--foreground);
  border-radius: calc(var(--radius) * 1.6);
  background:
    radial-gradient(1px 1px at 23px 31px, #ffffff8c, transparent) 0 0 / 173px 151px,
    radial-gradient(1.5px 1.5px at 101px 83px, #ffffff66, transparent) 0 0 / 269px 197px,
    radial-gradient(1px 1px at 61px 127px, #ffffff59, transparent) 0 0 / 113px 229px,
    linear-gradient(170deg, #0a0f2c 20%, #1d2667);
}
.sky :is(h1, h2, p, dl, dd), .card.stack > :not(dialog) { margin: 0 }
.sky .button:not(.primary) { color: white; background: #ffffff26 }

.eyebrow { display: flex; align-items: center; gap: 0.5rem; font-size: 0.8rem; font-weight: 600; letter-spacing: 0.06em; text-transform: uppercase; color: var(--primary-text) }

/* A group's code or a question's label, such as T8B01. */
.code { flex: none; padding: 0.15rem 0.45rem; border-radius: 0.3rem; font: 600 0.8rem / 1.4 var(--font-code); color: var(--primary-text); background: color-mix(in srgb, var(--primary) 12%, transparent) }

.account { display: flex; align-items: center; gap: 0.5rem; color: inherit; text-decoration: none }
.account > .wide-only { max-width: 11rem; overflow: hidden; text-overflow: ellipsis; white-space: nowrap }

/* On a tablet, or a phone on its side, the bar sheds what it can to fit its links. An instructor has six. */
@media (48rem < width < 76rem) {
  .shell > header:has(nav > :nth-child(6)) :is(nav svg, .wide-only) { display: none }
}
@media (48rem < width < 62rem) {
  .brand > span, .account > .wide-only { display: none }
}

.back { display: flex; align-items: center; gap: 0.35rem; width: fit-content; margin-block-end: 0.75rem; color: var(--muted-foreground); text-decoration: none }
.group-title { font-weight: 600; color: inherit; text-decoration: none }
a.group-title:hover, .back:hover { color: var(--primary-text); text-decoration: underline }
dialog.roomy { width: 42rem }
.narrow-card { max-width: 28rem }

.sign-in { width: calc(100% - 2rem); max-width: 24rem; margin-inline: auto }
.signed-out { visibility: hidden }
.sign-in-again { width: 26rem; border: 0; background: none; box-shadow: none }
.sign-in-again[open] { display: grid; gap: 1rem }
.sign-in-again > .row { order: -1 }
.sign-in-again::backdrop { background: var(--background) }
fieldset[name=code] { display: contents }

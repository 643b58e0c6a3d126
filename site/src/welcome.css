.welcome { display: grid; grid-template-columns: 6fr 5fr; align-items: center; min-height: 100dvh; padding: 0; max-width: none }
.pitch { align-self: stretch; display: grid; align-content: center; gap: 1.25rem; padding: clamp(1.5rem, 6vw, 5rem); border-radius: 0 }
.pitch h1 { font-size: clamp(2rem, 4.5vw, 3.5rem); line-height: 1.05 }
.pitch > p:not(.eyebrow) { max-width: 32rem; font-size: 1.125rem; color: var(--muted-foreground) }

@media (max-width: 52rem) {
  .welcome { grid-template-columns: 1fr; align-content: start; gap: 1.5rem; padding-bottom: 2rem }
}

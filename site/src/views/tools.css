/* A trial's endings have a place kept for them, so nothing moves when they come or go. */
.tools {
  display: grid;
  grid-template:
    "marks aids" minmax(2.75rem, auto)
    "history endings" minmax(2.75rem, auto)
    / 1fr minmax(0, 15rem);
  align-items: center;
  gap: 0.35rem;
}
.marks { grid-area: marks; display: flex }
.history { grid-area: history; display: flex }
.aids { grid-area: aids }
.endings { grid-area: endings }

:is(.marks, .aids, .endings) button { font-size: 0.875rem }

.marks button { gap: 0.3rem; min-height: 2.6rem; padding-inline: clamp(0.4rem, 2vw, 1rem); border: 1px solid var(--foreground); background: var(--paper) }
.marks button:first-child { border-radius: 5px 0 0 5px }
.marks button:last-child { border-radius: 0 5px 5px 0 }
.marks button[aria-pressed="true"] { background: var(--foreground); color: var(--paper) }
.marks svg { width: 1.4rem; height: 1.4rem }

.aids, .endings { display: flex; gap: 0.25rem }
.aids button, .endings button { min-height: 2.6rem; padding-inline: 0.2rem; border: 1px solid var(--foreground); background: var(--paper) }
.aids button { flex: 1 1 0; gap: 0.3rem; min-width: 0 }
.endings button { flex: auto; line-height: 1.1; white-space: normal }
.endings .rule-out:enabled { border-color: var(--primary); background: var(--primary); color: var(--primary-foreground) }
.aids .hint { border-color: var(--blue-ink); color: var(--blue-ink) }
.aids button[aria-pressed="true"] { background: var(--foreground); color: var(--paper) }

.tools :global(.confirm) { background: var(--paper) }
.tools :global(.confirm h2) { margin-bottom: 1rem; font-size: 1.6rem; font-weight: 400 }

/* Each answer keeps to its own half of the window, with room between them for the largest eraser. */
.tools :global(.confirm-buttons) { display: flex; flex-wrap: nowrap; gap: 3rem; margin-bottom: 0 }
.tools :global(.confirm-buttons button) { flex: 1 1 0; min-width: 0; height: auto; min-height: 2.6rem; padding-inline: 0.25rem; white-space: normal }
.confirms-on-left :global(.confirm-buttons) { flex-direction: row-reverse }

@container (width >= 36rem) {
  .tools { grid-template: "marks history aids" auto ". . endings" minmax(2.75rem, auto) / 1fr auto 15rem }
}

@media (width < 24rem) {
  .marks svg, .aids :global(svg) { display: none }
}

@media (width < 20rem) {
  .tools { grid-template: "marks" "aids" "history" "endings" minmax(2.75rem, auto) / minmax(0, 1fr) }
}

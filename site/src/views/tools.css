.tools { display: flex; align-items: center; justify-content: end; flex-wrap: wrap; gap: 0.15rem }
.marks { display: flex; margin-right: auto }

.marks button { gap: 0.3rem; min-height: 2.6rem; padding-inline: clamp(0.4rem, 2vw, 1rem); border: 1px solid var(--foreground); background: var(--paper) }
.marks button:first-child { border-radius: 5px 0 0 5px }
.marks button:last-child { border-radius: 0 5px 5px 0 }
.marks button[aria-pressed="true"] { background: var(--foreground); color: var(--paper) }
.marks svg { width: 1.4rem; height: 1.4rem }

.hint {
  width: clamp(5.4rem, 22vw, 7rem);
  min-height: 2.6rem;
  margin-left: 0.2rem;
  padding-inline: 0;
  border: 1px solid var(--blue-ink);
  background: var(--paper);
  color: var(--blue-ink);
}

.tools :global(.confirm) { background: var(--paper) }
.tools :global(.confirm h2) { margin-bottom: 1rem; font-size: 1.6rem; font-weight: 400 }

/* Each answer keeps to its own half of the window, with room between them for the largest eraser. */
.tools :global(.confirm-buttons) { display: flex; flex-wrap: nowrap; gap: 3rem; margin-bottom: 0 }
.tools :global(.confirm-buttons button) { flex: 1 1 0; min-width: 0; height: auto; min-height: 2.6rem; padding-inline: 0.25rem; white-space: normal }
.confirms-on-left :global(.confirm-buttons) { flex-direction: row-reverse }

@media (width < 24rem) {
  .marks svg { display: none }
}

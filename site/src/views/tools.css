.tools { display: flex; align-items: center; justify-content: end; gap: 0.15rem }
.marks { display: flex; margin-right: auto }

.marks button { gap: 0.3rem; min-height: 2.6rem; padding-inline: clamp(0.4rem, 2vw, 1rem); background: var(--paper) }
.marks button:first-child { border-radius: 5px 0 0 5px }
.marks button:last-child { border-radius: 0 5px 5px 0 }
.marks button[aria-pressed="true"] { border-color: var(--foreground); background: var(--foreground); color: var(--paper) }
.marks svg { width: 1.4rem; height: 1.4rem }

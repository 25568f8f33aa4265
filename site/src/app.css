.masthead {
  display: flex;
  align-items: center;
  justify-content: space-between;
  gap: 0.5rem;
  min-height: 3.4rem;
  padding: 0 clamp(0.75rem, 3vw, 2rem) 5px;
  color: var(--paint);
  background:
    repeating-linear-gradient(90deg, #e9c445 0 28px, transparent 0 48px) 0 calc(100% - 3px) / 100% 2px no-repeat,
    url(/grit.svg),
    var(--asphalt);
}

.wordmark {
  display: flex;
  align-items: center;
  gap: 0.5rem;
  color: inherit;
  font: clamp(1rem, 4vw, 1.35rem)/1 var(--font-serif);
  letter-spacing: 0.02em;
  text-decoration: none;
}
.wordmark svg { flex: none; width: 1.7rem }

nav { display: flex; gap: 0.1rem }
nav > * {
  display: flex;
  align-items: center;
  gap: 0.4rem;
  padding: 0.6rem;
  border-radius: 5px;
  color: inherit;
  font-size: 0.92rem;
  line-height: 1;
  text-decoration: none;
  white-space: nowrap;
  cursor: pointer;
}
nav > :hover { background: #fff2 }
.tally { padding: 0.15rem 0.4rem; border-radius: 1rem; background: var(--brass); color: #201a0c; font-size: 0.75rem; font-weight: 700 }

/* On a phone the words are left for screen readers. */
@media (max-width: 40rem) {
  nav > * { font-size: 1.2rem }
  .word { position: absolute; width: 1px; overflow: hidden; clip-path: inset(50%) }
}

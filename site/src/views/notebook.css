section {
  --ink: var(--primary-text);
  display: flex;
  align-items: center;
  gap: 0.8rem;
  padding: 0.7rem 0.9rem;
  border: 1px dashed color-mix(in srgb, var(--ink) 60%, transparent);
  border-radius: 3px;
}
p { margin-top: 0.15rem; font: 1.05rem/1.35 var(--font-serif) }
.long p { font-size: 0.95rem; line-height: 1.25 }

/* The supposition is a tab on top of the note. */
.supposition {
  margin: 0;
  padding: 0.2rem 0.9rem;
  border-radius: 3px 3px 0 0;
  background: var(--foreground);
  color: var(--paper);
  font-style: italic;
}
.supposition + section { border-radius: 0 0 3px 3px }

.objection { --ink: var(--red-ink); border-style: solid; background: var(--paper) }
.consultation { --ink: var(--blue-ink); border-style: solid; background: var(--paper) }

/* In one column the note goes right under the tools. It has room to spare, so that the
   glossary below seldom moves. */
@media (width < 61rem) {
  .notebook { order: -1; display: flex; flex-direction: column; min-height: 8.6rem }
  section { flex: 1; padding-block: 0.4rem }
  .supposition + section :global(.professor) { display: none }
  p { font-size: 0.98rem; line-height: 1.25 }
}

@media (width < 34rem) {
  .long { padding-inline: 0.6rem }
  .long :global(.professor) { display: none }
  .long p { font-size: 0.875rem; line-height: 1.2 }
}

section {
  --ink: var(--primary-text);
  display: flex;
  align-items: center;
  gap: 0.8rem;
  padding: 0.7rem 0.9rem;
  border: 1px dashed color-mix(in srgb, var(--ink) 60%, transparent);
  border-radius: 3px;
}
p { margin-top: 0.15rem; font: 1.05rem/1.35 var(--font-serif) }

.objection { --ink: var(--red-ink); border-style: solid; background: var(--paper) }
.consultation { --ink: var(--blue-ink); border-style: solid; background: var(--paper) }

/* In one column the note goes right under the Hint button. It has room to spare, so that the
   glossary below seldom moves. */
@media (width < 61rem) {
  .notebook { order: -1 }
  section { min-height: 7.2rem; padding-block: 0.4rem }
  p { font-size: 0.98rem; line-height: 1.25 }
}

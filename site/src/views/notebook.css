section {
  --ink: var(--primary-text);
  padding: 0.7rem 0.9rem;
  border: 1px dashed color-mix(in srgb, var(--ink) 60%, transparent);
  border-radius: 3px;
}
p { margin-top: 0.15rem; font: 1.05rem/1.35 var(--font-serif) }

.objection { --ink: var(--red-ink); border-style: solid; background: var(--paper) }
.consultation { --ink: var(--blue-ink); border-style: solid; background: var(--paper) }

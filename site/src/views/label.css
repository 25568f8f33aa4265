.label {
  display: grid;
  gap: 0.6rem;
  padding: clamp(1.1rem, 3vw, 1.6rem);
  border: 1px solid var(--rule);
  outline: 1px solid var(--brass);
  outline-offset: -8px;
  background: var(--paper);
  box-shadow: 0 10px 24px -8px #3a260c66;
  font-family: var(--font-serif);
}

h2 { margin-top: -0.3rem; font-size: 1.65rem; font-style: italic; font-weight: 700; line-height: 1.1 }
.particulars, .credit { color: var(--muted-foreground); font: 0.82rem/1.6 var(--font-road) }
.inscription {
  padding: 0.15rem 0.4rem;
  border-radius: 3px;
  background: #0d5c3c;
  color: #fff;
  font-size: 0.75rem;
  font-weight: 700;
  letter-spacing: 0.05em;
  white-space: nowrap;
}
.story { font-size: 1.12rem; line-height: 1.4 }

ul { display: grid; gap: 0.3rem; margin: 0; padding: 0.7rem 0 0; border-top: 1px solid var(--rule) }
li { --tile-size: 1.6rem; display: flex; align-items: center; gap: 0.6rem; margin: 0; font-size: 0.95rem; line-height: 1.2 }

@media (prefers-reduced-motion: no-preference) {
  .label { animation: unveil 0.8s ease-out }
}

@keyframes unveil {
  from { opacity: 0; translate: 0 1rem }
}

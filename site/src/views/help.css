.help { display: grid; gap: 0.9rem; width: min(40rem, 100vw - 1.5rem); max-width: none; background: var(--paper) }
.help > * { margin: 0 }

h2 { outline: none; font-size: 1.6rem; font-weight: 400 }
p { color: var(--foreground); font: 1.05rem/1.35 var(--font-serif) }

ul { display: grid; grid-template-columns: repeat(auto-fit, minmax(15rem, 1fr)); gap: 0.8rem; padding: 0 }
li { --example-size: 5.5rem; display: flex; align-items: center; gap: 0.7rem; margin: 0; font-size: 0.85rem; line-height: 1.3 }
b { display: block }
button { justify-self: end }

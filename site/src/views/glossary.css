.glossary {
  display: grid;
  grid-template-columns: 8.2rem repeat(var(--meanings), minmax(0, 1fr));
  column-gap: 0.3rem;
  padding: 0.9rem 0.9rem 0.3rem;
  border: 1px solid var(--rule);
  border-radius: 3px;
  background: var(--paper);
  box-shadow: 0 2px 6px #3a260c1f;
}

h2 { font-size: 1.35rem; font-weight: 400 }
header p, .key p { color: var(--muted-foreground); font-size: 0.75rem; line-height: 1.25 }
header p { margin-top: 0.2rem; padding-right: 0.5rem; font-size: 0.8rem }

.key, .entry { display: grid; grid-template-columns: subgrid }
.key { grid-column: 2 / -1; margin: 0; padding: 0 0 0.6rem; list-style: none }
.key li { display: flex; flex-direction: column; align-items: center; gap: 0.3rem; margin: 0; text-align: center }
.key p { max-width: 8rem }
.key b { display: block; color: var(--foreground) }

.entry { grid-column: 1 / -1; align-items: center; padding: 0.3rem 0; border-top: 1px solid var(--rule) }
h3 { display: flex; align-items: center; gap: 0.5rem; font-size: 1rem; font-weight: 700 }

.meaning {
  position: relative;
  justify-self: center;
  justify-content: center;
  width: min(100%, 7rem);
  min-height: 2.4rem;
  padding: 0;
  border: 1px solid var(--rule);
  border-radius: 4px;
  font: italic 1.05rem var(--font-serif);
  text-align: center;
  white-space: nowrap;
  cursor: pointer;
}
.meaning:hover { border-color: var(--muted-foreground) }
.meaning[aria-pressed="true"] { border-color: transparent; background: none; color: var(--muted-foreground) }

/* A meaning is struck out in red ink, and the last one left is ringed in blue. */
.meaning::after {
  content: "";
  position: absolute;
  inset: 50% 10% auto;
  border-top: 2px solid var(--red-ink);
  rotate: -7deg;
  scale: 0 1;
  transition: scale 0.15s;
}
.meaning[aria-pressed="true"]::after { scale: 1 }
.meaning.settled {
  border: 2px solid var(--blue-ink);
  border-radius: 52% 46% 55% 45% / 58% 50% 50% 44%;
  color: var(--blue-ink);
}

/* Pencil is dashed, and strikes the other way. */
.meaning[aria-pressed="true"]:not(.in-ink) { border: 1px dashed var(--muted-foreground) }
.meaning:not(.in-ink)::after { border-top: 2px dashed var(--foreground); rotate: 9deg }
.meaning.settled.tentative { border: 2px dashed var(--foreground); color: var(--foreground) }
.is-supposed { --badge: "?" }
.in-gap { --badge: "!"; --badge-color: var(--red-ink); box-shadow: 0 0 0 2px var(--red-ink) }
.meaning::before {
  content: var(--badge, none);
  position: absolute;
  inset: -0.3rem auto auto -0.15rem;
  width: 1rem;
  border-radius: 50%;
  background: var(--badge-color, var(--foreground));
  color: var(--paper);
  font: 700 0.75rem/1rem var(--font-road);
}
.meaning.hinted { background: color-mix(in srgb, var(--blue-ink) 18%, transparent); box-shadow: 0 0 0 2px var(--blue-ink) }

/* Forced colors drop shadows and backgrounds, so these are drawn in the theme's own. */
@media (forced-colors: active) {
  .meaning.hinted, .meaning::before { forced-color-adjust: none }
  .meaning.hinted { border-color: HighlightText; background: Highlight; box-shadow: 0 0 0 2px Highlight; color: HighlightText }
  .meaning::before { background: CanvasText; color: Canvas }
}

@media (max-width: 34rem) {
  .glossary { grid-template-columns: 3.7rem repeat(var(--meanings), minmax(0, 1fr)); padding-inline: 0.6rem }
  header { grid-column: 1 / -1; margin-bottom: 0.5rem }
  h3 { flex-direction: column; gap: 0; font-size: 0.68rem }
  .meaning { font-size: min(4vw, 1rem) }
  .key {
    order: 1;
    grid-column: 1 / -1;
    grid-template-columns: 1fr 1fr;
    gap: 0.6rem;
    padding-top: 0.7rem;
    border-top: 1px solid var(--rule);
  }
  .key li { flex-direction: row; align-items: start; gap: 0.45rem; text-align: left }
}

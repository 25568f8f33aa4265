@import "stet/look";

@palette { color: #b8430b; gray: warm }

:root {
  --font-serif: "Iowan Old Style", "Palatino Linotype", Palatino, Georgia, "Liberation Serif", serif;
  --font-road: "Helvetica Neue", Arial, "Liberation Sans", sans-serif;
  --font-sans: var(--font-road);
  --font-heading: var(--font-serif);
  --radius: 5px;

  --background: light-dark(#f1e8d6, #1b1815);
  --paper: light-dark(#fdf9ef, #29241f);
  --rule: light-dark(#d8cab0, #494035);
  --soil: light-dark(#7b5d3c, #4a3926);
  --sand: light-dark(#c4a873, #8a734c);
  --red-ink: light-dark(#b3261e, #ff9187);
  --blue-ink: light-dark(#14608f, #8ed2ff);
  --asphalt: #2c2e33;
  --paint: #f4f0e4;
  --brass: #d2ac4e;
}

body { min-height: 100dvh; background: url(/grit.svg), var(--background) }

/* In a short window a longer note may bring a scroll bar, which would push the lot aside. */
@media (width >= 61rem) and (height < 48rem) {
  html:has(.dig) { scrollbar-gutter: stable }
}

h2, h3 { margin: 0; font-family: var(--font-serif) }

.eyebrow {
  color: var(--ink, var(--primary-text));
  font: 700 0.72rem/1.4 var(--font-road);
  letter-spacing: 0.14em;
  text-transform: uppercase;
}

.paint-arrow { color: #f4f0e4 }
.paint-parking { color: #ffd84d }
.paint-wheelchair { color: #86c8ff }
.paint-bicycle { color: #8fe3a2 }
.paint-charger { color: #ffa9c9 }
.paint-diamond { color: #c9b2ff }

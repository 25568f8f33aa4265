/* The trench is a picture whose colors mean something, so it keeps them in high contrast. */
.trench {
  --margin: clamp(1.15rem, 4vw, 1.7rem);
  forced-color-adjust: none;
  position: relative;
  display: grid;
  grid-template: ". letters" var(--margin) "numbers lot" auto / var(--margin) minmax(0, 1fr);
  padding: 0 calc(var(--margin) / 2) calc(var(--margin) / 2) 0;
  border-radius: 14px 20px 12px 22px / 20px 12px 22px 14px;
  background: url(/grit.svg), var(--soil);
  box-shadow: inset 0 3px 10px #3a260c66, 0 1px 0 #fff5;
  user-select: none;
  -webkit-user-select: none;
}
.roped { margin-bottom: 8% }

.ruler {
  display: grid;
  place-items: center;
  color: #f7ecd4;
  font-size: 0.8rem;
  font-weight: 700;
}
.letters { grid-area: letters; grid-auto-flow: column; grid-auto-columns: 1fr }
.numbers { grid-area: numbers; grid-auto-rows: 1fr }

.lot {
  grid-area: lot;
  position: relative;
  display: grid;
  grid-template: repeat(var(--side), minmax(0, 1fr)) / repeat(var(--side), minmax(0, 1fr));
  aspect-ratio: 1;
  touch-action: pinch-zoom;
  background: url(/cracks.svg) 0 0 / 100%, url(/grit.svg), var(--asphalt);
  box-shadow: 0 0 0 2px #1c1d20, 0 4px 12px #0007;
}

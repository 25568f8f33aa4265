.trench {
  --margin: clamp(1.15rem, 4vw, 1.7rem);
  position: relative;
  display: grid;
  grid-template: ". letters" var(--margin) "numbers lot" auto / var(--margin) minmax(0, 1fr);
  padding: 0 calc(var(--margin) / 2) calc(var(--margin) / 2) 0;
  border-radius: 14px 20px 12px 22px / 20px 12px 22px 14px;
  background: url(/grit.svg), var(--soil);
  box-shadow: inset 0 3px 10px #3a260c66, 0 1px 0 #fff5;
  user-select: none;
  -webkit-user-select: none;
}

.ruler {
  display: grid;
  place-items: center;
  color: light-dark(#4d3a1c, #e2d0ae);
  font-size: 0.8rem;
  font-weight: 700;
}
.letters { grid-area: letters; grid-auto-flow: column; grid-auto-columns: 1fr }
.numbers { grid-area: numbers; grid-auto-rows: 1fr }

.lot {
  grid-area: lot;
  position: relative;
  display: grid;
  grid-template: repeat(var(--side), minmax(0, 1fr)) / repeat(var(--side), minmax(0, 1fr));
  aspect-ratio: 1;
  touch-action: pinch-zoom;
  background: url(/grit.svg), var(--asphalt);
  box-shadow: 0 0 0 2px #1c1d20, 0 4px 12px #0007;
}

.bay {
  position: relative;
  display: block;
  min-width: 0;
  min-height: 0;
  padding: 0;
  border: 1px solid #f4f0e433;
  border-radius: 0;
  background: transparent;
  color: var(--paint);
  cursor: pointer;
  transition: background-color 0.15s;
  -webkit-tap-highlight-color: transparent;
}
.bay svg { position: absolute; inset: 0; width: 100%; height: 100%; pointer-events: none }
.bay:focus-visible { outline: 3px solid #fff; outline-offset: -4px }

/* A bay lies under sand until it's marked, so what's left to do shows at a glance. */
.is-unknown { background-color: #c4a87566 }
.is-cone { background-color: #c2470a66 }
.has-sign { cursor: help }
.spent svg { opacity: 0.45 }
.broken { background-color: #8f1414; box-shadow: inset 0 0 0 3px #ff6b5e }

@media (hover: hover) {
  .is-unknown:hover { background-color: #c4a87590 }
}

@media (prefers-reduced-motion: no-preference) {
  .is-cone svg { animation: set-down 0.18s ease-out }
}

@keyframes set-down {
  from { translate: 0 -14%; opacity: 0.3 }
}

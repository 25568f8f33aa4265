.bay {
  position: relative;
  display: block;
  min-width: 0;
  min-height: 0;
  padding: 0;
  border: 1px solid #f4f0e433;
  border-radius: 0;
  background: transparent;
  color: var(--paint);
  cursor: pointer;
  transition: background-color 0.15s;
  -webkit-tap-highlight-color: transparent;
}
.bay svg { position: absolute; inset: 0; width: 100%; height: 100%; pointer-events: none }
.bay:focus-visible { outline: 3px solid #fff; outline-offset: -4px }

/* A bay lies under sand until it's marked, so what's left to do shows at a glance. */
.is-unknown {
  border-color: #5c442055;
  background:
    url(/sand.svg)
      calc(var(--column) * 100% / (var(--side) - 1))
      calc(var(--row) * 100% / (var(--side) - 1))
      / calc(var(--side) * 100%),
    url(/grit.svg),
    var(--sand);
  color: #2a1d08;
}
.is-cone { background-color: #c2470a66 }

/* Pencil is drawn on a scrap of tracing paper. The supposition has a frame and a badge, and so does
   a note that doesn't follow. */
.bay:not(.in-ink) { border: 1px dashed #55524b; background: url(/grit.svg), #ece6d6; color: #3d3b37 }
.bay:not(.in-ink):focus-visible { outline-color: #14608f }
.in-supposition { --badge: "?"; box-shadow: inset 0 0 0 3px #3d3b37 }
.in-gap { --badge: "!"; --badge-color: #b3261e; box-shadow: inset 0 0 0 3px #b3261e }
.bay::after {
  content: var(--badge, none);
  position: absolute;
  inset: 0 auto auto 0;
  width: 1.15em;
  border-bottom-right-radius: 0.4em;
  background: var(--badge-color, #3d3b37);
  color: #fff;
  font: 700 clamp(0.75rem, 2vw, 1.1rem)/1.25 var(--font-road);
  text-align: center;
}

.has-sign { cursor: help }
.spent svg { opacity: 0.45 }
.broken { background-color: #8f1414; box-shadow: inset 0 0 0 3px #ff6b5e }

.cited { box-shadow: inset 0 0 0 3px #8ed2ff, inset 0 0 18px #8ed2ff99 }
.cited svg { opacity: 1 }
.hinted::before {
  content: "";
  position: absolute;
  inset: 0;
  background: repeating-linear-gradient(135deg, #1f7fc099 0 3px, #8ed2ff44 0 10px);
}
.sketched svg { opacity: 0.85; scale: 0.7; border: 2px dashed; border-radius: 50% }

@media (hover: hover) {
  .is-unknown:hover { background-color: color-mix(in srgb, var(--sand), #fff 18%) }
}

@media (prefers-reduced-motion: no-preference) {
  .is-cone svg { animation: set-down 0.18s ease-out }
}

@keyframes set-down {
  from { translate: 0 -14%; opacity: 0.3 }
}

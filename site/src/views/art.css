.paint text {
  fill: currentColor;
  font: 700 47px var(--font-road);
  text-anchor: middle;
}
.paint text.long { font-size: 34px }

.glyph {
  fill: none;
  stroke: currentColor;
  stroke-width: 10;
  stroke-linecap: round;
  stroke-linejoin: round;
}
.glyph .solid { fill: currentColor; stroke: none }
.glyph .thick { stroke-width: 16; stroke-linecap: square; stroke-linejoin: miter }
.glyph .thin { stroke-width: 7 }

.chalk-cross {
  fill: none;
  stroke: currentColor;
  stroke-width: 4;
  stroke-linecap: round;
  opacity: 0.5;
}

.pencil { fill: none; stroke: currentColor; stroke-width: 3; stroke-linecap: round; stroke-linejoin: round; opacity: 1 }
.hatching { stroke-width: 2; opacity: 0.7 }

.tile { flex: none; width: var(--tile-size, 2.2rem); border-radius: 4px; background: var(--asphalt) }
.professor { flex: none; width: clamp(2.4rem, 5vw, 3.2rem) }

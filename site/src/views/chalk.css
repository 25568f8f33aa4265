.chalk {
  position: absolute;
  inset: 0;
  width: 100%;
  height: 100%;
  filter: drop-shadow(0 0 1px #000) drop-shadow(0 1px 1px #000a);
  pointer-events: none;
}

rect, circle {
  fill: none;
  stroke: currentColor;
  stroke-width: 2.5px;
  stroke-linecap: round;
  vector-effect: non-scaling-stroke;
}
.across, .down { stroke-dasharray: 10 8 }
circle { stroke-width: 4px; stroke-dasharray: 0 7 }

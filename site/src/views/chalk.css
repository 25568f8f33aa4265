.chalk { position: absolute; inset: 0; width: 100%; height: 100%; pointer-events: none }

rect, circle {
  fill: currentColor;
  fill-opacity: 0.09;
  stroke: currentColor;
  stroke-width: 2px;
  stroke-linecap: round;
  vector-effect: non-scaling-stroke;
}
.across, .down { stroke-dasharray: 10 8 }
circle { stroke-width: 3px; stroke-dasharray: 0 7 }

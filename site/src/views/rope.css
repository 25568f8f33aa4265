.rope {
  position: absolute;
  bottom: -9%;
  width: 100%;
  filter: drop-shadow(0 3px 3px #0007);
  pointer-events: none;
}
.velvet { fill: none; stroke: #8e1224; stroke-width: 9 }
.sheen { fill: none; stroke: #cf3a4e; stroke-width: 2 }
.post { fill: var(--brass); stroke: #7a5a16 }

@media (prefers-reduced-motion: no-preference) {
  .rope { animation: put-up 0.8s ease-out }
}

@keyframes put-up {
  from { opacity: 0; translate: 0 30% }
}

.example { flex: none; width: var(--example-size, 4.1rem); border-radius: 3px }
rect { fill: var(--asphalt); stroke: #4a4d55; stroke-width: 0.4 }
.seen { fill: #e9f3fa }
path { fill: #f2610c }
text { fill: var(--paint); font: 700 10.5px var(--font-road); text-anchor: middle }

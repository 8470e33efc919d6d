.mushroom {
  flex: none;
  width: var(--drawing-size, 5.5rem);
  height: var(--drawing-size, 5.5rem);
  fill: none;
  stroke: #3b2f24;
  stroke-width: 1.3;
  stroke-linecap: round;
  stroke-linejoin: round;
}

.tint-brown { --tint: #94613c }
.tint-amber { --tint: #d2853a }
.tint-golden { --tint: #ecc23f }
.tint-pink { --tint: #e8918d }
.tint-slate { --tint: #7d93ab }
.tint-cream { --tint: #f7edd5 }

.backdrop { fill: color-mix(in srgb, var(--tint) 20%, #ebe5d3); stroke: none }
.cap { fill: var(--tint) }
.stem { fill: #fdf8ec }
.fine { stroke-width: .7 }
.flecks { stroke: #fdf8ec }
.stalk-edge { stroke-width: 5.6 }
.stalk { stroke: #fdf8ec; stroke-width: 3.2 }

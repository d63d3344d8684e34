#head path { fill: #26221c }
.road, .trucks { fill: none; stroke-linecap: round }
.road { stroke: #26221c; marker-end: url(#head) }
.trucks { stroke: #ffd84d; stroke-dasharray: 1 7; animation: drive 0.9s linear infinite }
.faint { opacity: 0.1 }

@keyframes drive { to { stroke-dashoffset: -8 } }
@media (prefers-reduced-motion: reduce) { .trucks { animation: none } }

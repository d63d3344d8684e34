svg { display: block; width: 100%; margin-top: auto }
text { font-size: 11px; fill: var(--muted-foreground) }
circle { fill: var(--card); stroke: var(--foreground); stroke-width: 1.5 }
.level { stroke: var(--border) }
.cut { fill: var(--cut); opacity: 0.75 }
.fill { fill: var(--fill) }
.ground { fill: light-dark(#ddd3bd, #4a4538); clip-path: url(#under-survey) }
.surveyed { fill: none; stroke: var(--foreground); stroke-dasharray: 3 3 }
.designed { fill: none; stroke: var(--foreground); stroke-width: 1.5; stroke-linejoin: round }

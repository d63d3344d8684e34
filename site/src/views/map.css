.edge { fill: none; stroke-linecap: square }

.off-site .area { fill: var(--card); shape-rendering: crispEdges }
.off-site .edge { stroke: #23302a; stroke-width: 0.5 }

#steep rect { fill: var(--steep); opacity: 0.45 }
.steep .area { fill: url(#steep) }
.steep .edge { stroke: var(--steep); stroke-width: 0.8 }

#locked circle { fill: #23302a; opacity: 0.6 }
.locked .area { fill: url(#locked) }
.locked .edge { stroke: #23302a; stroke-width: 0.5 }

#closed path { stroke: #6b2fa0; stroke-width: 0.6 }
.closed .area { fill: url(#closed) }
.closed .edge { stroke: #6b2fa0; stroke-width: 1 }

.shore, .water, .verge, .track { stroke-linecap: round }
.shore { stroke: #5a8fa3; stroke-width: 11.5 }
.water { stroke: #86bdd3; stroke-width: 10 }
.verge { stroke: #8d8068; stroke-width: 6.5 }
.track { stroke: #e9dfc6; stroke-width: 5.3 }
.building .area { fill: #a5604a }
.building .edge { stroke: #5c3226; stroke-width: 1 }
.tree { fill: #35603c }
.crown { fill: #548752 }

.brush .area { fill: rgb(255 255 255 / 0.14) }
.brush .edge { stroke: white; stroke-width: 1.1 }
.brush { filter: drop-shadow(0 0 0.8px black) }

.squares path { stroke: rgb(30 50 70 / 0.2); stroke-width: 0.4 }
.squares text { font-size: 7px; font-weight: 700; text-anchor: middle; fill: #23302a; stroke: #f4f2e8; stroke-width: 2.4; stroke-linejoin: round; paint-order: stroke }

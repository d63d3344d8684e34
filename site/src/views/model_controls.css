.model-controls { justify-content: space-between; gap: 4px; padding: 10px 12px }
.model-controls :global(label) { gap: 0 }
.brush { fill: rgb(255 255 255 / 0.16); stroke: white; stroke-linejoin: round }

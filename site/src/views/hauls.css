#hauls { flex: 1; min-height: 260px }
p { margin: 0 }
.schedule { min-height: 0; max-height: 70vh }
.schedule :global(td) { padding-block: 4px }
.schedule :global(tr:has([aria-pressed=true])) { --row-background: light-dark(#fff0b3, #4a4015) }

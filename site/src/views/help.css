ol { display: grid; gap: 10px; margin: 0; padding: 14px 14px 14px 32px; border-radius: 6px; background: var(--desk) }
li { margin: 0 }
h2 { outline: none }

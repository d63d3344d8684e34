.layers { display: flex; flex-wrap: wrap; align-items: center; justify-content: space-between; gap: 4px 12px; margin-bottom: 8px }
.drawings :global([role=tabpanel]) { margin: 0; padding: 0 }

.key { display: flex; gap: 10px; margin: 0; padding: 0; list-style: none; font-size: 12px }
.key li { display: flex; align-items: center; gap: 4px; margin: 0 }
.key li::before { content: ""; width: 12px; height: 12px; border: 1px solid var(--ink); background: var(--pattern, var(--ink)) }
.cut { --ink: var(--cut) }
.fill { --ink: var(--fill) }
.steep { --ink: var(--steep); --pattern: repeating-linear-gradient(135deg, var(--ink) 0 1px, transparent 1px 3px) }
.locked { --ink: currentColor; --pattern: radial-gradient(var(--ink) 1px, transparent 1.3px) 0 0 / 5px 5px }
.closed { --ink: #8a4cc2 }
.tinted .steep { --ink: #b8584e; --pattern: var(--ink) }
.tinted .locked { --ink: #7f8862; --pattern: var(--ink) }

.insets { display: grid; grid-template-columns: 13fr 7fr; gap: 10px }
.preview { justify-content: center; padding: 0; background: var(--sky) }
.preview :global(canvas) { width: 100% }
@media (width < 600px) {
  .insets { grid-template-columns: 1fr }
  .preview { display: none }
}

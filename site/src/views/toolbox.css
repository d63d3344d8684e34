.toolbox {
  grid-area: toolbox;
  display: flex;
  flex-direction: column;
  gap: 14px;
  padding: 14px 12px;
  overflow-y: auto;
  border-right: 1px solid var(--border);
  background: var(--card);
}

.tools { display: grid; gap: 2px }
h2 { margin: 0 0 4px; font-size: 16px }
button { justify-content: flex-start; gap: 8px; padding-inline: 8px }
button[aria-pressed=true] { background: var(--primary); color: var(--primary-foreground) }
kbd { margin-left: auto; padding: 0; border: 0; background: none; box-shadow: none; color: inherit; opacity: 0.6 }
.hint { margin: 0; padding: 10px; border-radius: 6px; background: var(--desk); font-size: 13px }

@media (width < 1000px) {
  .toolbox { display: grid; grid-template-columns: 1fr 1fr; gap: 8px 14px; border: 0 }
  .tools { grid-template-columns: repeat(5, 1fr) }
  .tools, .hint { grid-column: 1 / -1 }
  button { flex-direction: column; gap: 2px; height: auto; padding: 6px 0 }
  h2, kbd { display: none }
}

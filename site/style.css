@import "stet/look";

@palette { color: #3f7d3a; gray: warm }

:root {
  --font-size: 14px;
  --spacing: 3.5px;
  --font-heading: "Iowan Old Style", "Palatino Linotype", Palatino, Georgia, serif;
  --desk: light-dark(#f1eee5, #171815);
  --sky: linear-gradient(light-dark(#c9dfea, #16222c), light-dark(#f6f1e2, #30362f));
  --cut: #cd6818;
  --fill: #2670b2;
  --steep: #f0392b;
}

body { background: var(--desk) }

.masthead {
  grid-area: masthead;
  display: flex;
  flex-wrap: wrap;
  align-items: center;
  gap: 8px 14px;
  padding: 8px 16px;
  border-bottom: 1px solid var(--border);
  background: var(--card);

  h1 { margin: 0; font-size: 21px }
  select { width: auto; max-width: 11rem }
  p { flex: 1 1 13rem; margin: 0; line-height: 1.2 }
  .actions { margin-inline-start: auto; column-gap: 0 }
  .actions button { padding-inline: 8px }
  .notice { display: flex; flex-basis: 100%; align-items: center; gap: 12px; font-weight: 600 }
  .notice span { overflow-wrap: anywhere }

  /* It stays in sight when a phone has scrolled past the masthead. */
  .notice.floating {
    position: fixed;
    inset: auto 16px 16px;
    z-index: 1;
    width: fit-content;
    margin-inline: auto;
    padding: 10px 16px;
    border-radius: 10px;
    background: var(--foreground);
    color: var(--card);
  }
}

.studio:has(.notice.floating) .toasts { --toasts-inset: auto 16px 84px auto }

.drawings { grid-area: drawings; min-width: 0; padding: 8px 16px }

/* The padding narrows the drawings until they fit the height of the window. */
@media (width >= 1000px) {
  .drawings { overflow-y: auto; padding-inline: max(16px, (100% - max(620px, 114dvh - 190px)) / 2) }
}

.board {
  position: relative;
  aspect-ratio: 3 / 2;
  background: var(--sky);
  overflow: hidden;
  border-radius: 6px;
  box-shadow: 0 1px 6px rgb(0 0 0 / 0.25);

  > canvas, > svg { position: absolute; inset: 0; width: 100%; height: 100% }
}

.board { cursor: crosshair; touch-action: none; user-select: none }
.board:not(:hover, :focus-visible, :active) .brush { display: none }

.readout { display: flex; flex-wrap: wrap; align-items: center; gap: 0 14px; min-height: 36px; margin: 0 }
.readout, output, dd { font-variant-numeric: tabular-nums }
label > span:has(output) { display: flex; justify-content: space-between; gap: 8px }
output { color: var(--muted-foreground); font-weight: normal }

.studio {
  display: grid;
  grid-template: "masthead masthead masthead" auto "toolbox drawings report" minmax(0, 1fr) / 164px minmax(0, 1fr) 356px;
  height: 100dvh;
}

@media (width < 1000px) {
  .studio { grid-template: "masthead" "drawings" "toolbox" "report" / minmax(0, 1fr); height: auto }
}

.report {
  grid-area: report;
  display: flex;
  flex-direction: column;
  overflow-y: auto;
  border-left: 1px solid var(--border);
  background: var(--card);

  > section { display: flex; flex-direction: column; gap: 8px; padding: 12px 16px }
  > section + section { border-top: 1px solid var(--border) }
  header { display: flex; align-items: center; justify-content: space-between; min-height: 26px }
  h2 { margin: 0; font-size: 17px }
}

.inset {
  display: flex;
  flex-direction: column;
  margin: 0;
  overflow: hidden;
  border: 1px solid var(--border);
  border-radius: 6px;
  background: var(--card);

  figcaption { margin: 0; padding: 5px 8px 0; font-size: 12px; color: var(--foreground) }
}

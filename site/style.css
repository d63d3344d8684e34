@import "stet/look";

@palette { color: #3f7d3a; gray: warm }

:root {
  --font-size: 14px;
  --spacing: 3.5px;
  --font-heading: "Iowan Old Style", "Palatino Linotype", Palatino, Georgia, serif;
  --desk: light-dark(#f1eee5, #171815);
  --cut: #cd6818;
  --fill: #2670b2;
  --steep: #f0392b;
}

body { background: var(--desk) }

.masthead {
  grid-area: masthead;
  display: flex;
  flex-wrap: wrap;
  align-items: center;
  gap: 8px 14px;
  padding: 8px 16px;
  border-bottom: 1px solid var(--border);
  background: var(--card);

  h1 { margin: 0; font-size: 21px }
  select { width: auto }
  p { flex: 1 1 16rem; margin: 0 }
}

.drawings { grid-area: drawings; min-width: 0; padding: 10px 16px }

.board {
  position: relative;
  aspect-ratio: 3 / 2;
  overflow: hidden;
  border-radius: 6px;
  box-shadow: 0 1px 6px rgb(0 0 0 / 0.25);

  > canvas, > svg { position: absolute; inset: 0; width: 100%; height: 100% }
}

@import "stet/look";
@palette { color: #d4942a; gray: warm }

:root {
  --font-sans: "Iowan Old Style", Palatino, Georgia, "Liberation Serif", serif;
  --font-heading: var(--font-sans);
}

/* The canvas lies behind everything, and draws wherever #wall, #window and #strip are put. */
html, body { margin: 0; height: 100%; overflow: hidden; background: #1d1714; }
canvas { position: fixed; inset: 0; width: 100%; height: 100%; z-index: -1; }

main {
  --window: clamp(120px, min(34vh, 22vw), 340px);
  position: fixed;
  inset: 0;
  display: grid;
  grid-template:
    "wall   wall    wall" minmax(0, 62vw)
    "window strip   strip" 44px
    "window caption tools" 84px
    / calc(var(--window) + 20px) minmax(0, 1fr) auto;
  align-content: center;
  column-gap: 20px;
  color: #f0e4cf;
}

#wall { grid-area: wall; }
#strip { grid-area: strip; margin: 12px 20px 0 0; }
#window {
  grid-area: window;
  place-self: end;
  width: var(--window);
  height: var(--window);
  margin-bottom: 32px;
  border-radius: 50%;
}

#wall { cursor: grab; touch-action: none; }
#strip { cursor: ew-resize; touch-action: none; user-select: none; }
#strip input { display: block; width: 100%; height: 100%; min-height: 0; margin: 0; opacity: 0; pointer-events: none; }
#strip:has(:focus-visible) { outline: 2px solid #c9a25e; outline-offset: 2px; }
#wall.choosing { cursor: pointer; }
#sorry { grid-area: wall; place-self: center; }

h1 {
  grid-area: wall;
  place-self: start center;
  margin: 0.5em 0;
  color: #3a3040;
  font: italic 400 min(5vw, 6.5vh) / 1.2 var(--font-heading);
  pointer-events: none;
  transition: opacity 2s;
}

h1.gone { opacity: 0; }
main:has(#sorry) h1 { color: inherit; }

#caption { grid-area: caption; align-self: center; }
#caption h2 { margin: 0; font: italic 400 clamp(16px, 2vw, 23px) / 1.25 var(--font-heading); }
#caption p { margin: 3px 0 0; color: #bba98f; font-size: clamp(12px, 1.5vw, 14px); line-height: 1.3; font-variant-numeric: tabular-nums; }
#caption button { margin: 5px 8px 0 0; }

#tools { grid-area: tools; display: flex; align-items: center; gap: 4px; margin-right: 20px; }
#tools [aria-pressed="true"] { color: #1d1714; background: #c9a25e; }

/* On a tall screen the wall keeps a whole scene in view, and the window goes below it. */
@media (max-aspect-ratio: 1) {
  main {
    --wall: min(68vw, 45dvh);
    --window: clamp(80px, 100dvh - var(--wall) - 250px, 62vw);
    grid-template: "wall" var(--wall) "strip" 44px "window" 1fr "caption" 104px "tools" 56px / minmax(0, 1fr);
  }

  #strip { margin: 12px 12px 0; }
  #window { place-self: center; margin: 0; }
  #caption { padding: 0 12px; text-align: center; }
  #caption h2 { font-size: 19px; }
  #tools { justify-content: end; margin: 0 12px; }
}

@import "stet/look";
@palette { color: #d4942a; gray: warm }

/* The canvas lies behind everything, and draws wherever #wall, #window and #strip are put. */
html, body { margin: 0; height: 100%; overflow: hidden; background: #1d1714; }
canvas { position: fixed; inset: 0; width: 100%; height: 100%; z-index: -1; }

main {
  --window: clamp(120px, min(34vh, 22vw), 340px);
  position: fixed;
  inset: 0;
  display: grid;
  grid-template:
    "wall   wall    wall" minmax(0, 1fr)
    "window strip   strip" 44px
    "window caption tools" 84px
    / calc(var(--window) + 20px) minmax(0, 1fr) auto;
  column-gap: 20px;
  color: #f0e4cf;
  font-family: "Iowan Old Style", Palatino, Georgia, "Liberation Serif", serif;
}

#wall { grid-area: wall; }
#strip { grid-area: strip; margin: 12px 20px 0 0; }
#window {
  grid-area: window;
  place-self: end;
  width: var(--window);
  height: var(--window);
  margin-bottom: 32px;
  border-radius: 50%;
}

@import "stet/look";
@palette { color: #d4942a; gray: warm }

:root {
  --font-sans: "Iowan Old Style", Palatino, Georgia, "Liberation Serif", serif;
  --font-heading: var(--font-sans);
}

/* The canvas lies behind everything, and draws wherever #wall, #window and #miniature are put. */
html, body { margin: 0; height: 100%; overflow: hidden; background: #1d1714; }
canvas { position: fixed; inset: 0; width: 100%; height: 100%; z-index: -1; }

/* A browser would take a swipe as Back, Forward or a reload, and the mural would be lost. */
html { overscroll-behavior: none; }

/* If a font needs more room than the caption's row has, the wall gives it up. */
main {
  --window: clamp(120px, min(34vh, 22vw), 340px);
  --gutter: 20px;
  position: fixed;
  inset: 0;
  display: grid;
  grid-template:
    "wall   wall    wall" minmax(0, 62vw)
    "window miniature   miniature" 44px
    "window caption tools" minmax(84px, auto)
    / calc(var(--window) + var(--gutter)) minmax(0, 1fr) auto;
  align-content: center;
  column-gap: var(--gutter);
  color: #f0e4cf;
}

#wall { grid-area: wall; }
#miniature { grid-area: miniature; margin: 12px var(--gutter) 0 0; }
#window {
  grid-area: window;
  place-self: end;
  width: var(--window);
  height: var(--window);
  margin-block: calc(-1 * var(--window)) 32px; /* It rises over the wall, and stretches no row. */
  border-radius: 50%;
}

#wall { cursor: grab; touch-action: none; }
#miniature { cursor: ew-resize; touch-action: none; user-select: none; }
#miniature input { display: block; width: 100%; height: 100%; min-height: 0; margin: 0; opacity: 0; pointer-events: none; }
#miniature:has(:focus-visible) { outline: 2px solid #c9a25e; outline-offset: 2px; }
#wall.choosing { cursor: pointer; }
#sorry { grid-area: wall; place-self: center; }

h1 {
  grid-area: wall;
  place-self: start center;
  margin: 0.5em 0;
  color: #3a3040;
  font: italic 400 min(5vw, 6.5vh) / 1.2 var(--font-heading);
  pointer-events: none;
  transition: opacity 2s;
}

h1.gone { opacity: 0; }
main:has(#sorry) h1 { color: inherit; }

#caption { grid-area: caption; align-self: center; }
#caption h2 { margin: 0; font: italic 400 clamp(16px, 2vw, 23px) / 1.25 var(--font-heading); }
#caption p { margin: 3px 0 0; color: #bba98f; font-size: clamp(12px, 1.5vw, 14px); line-height: 1.3; font-variant-numeric: tabular-nums; }

/* The time left is beside the question, or over "Back to now" while the choice is waiting. */
#caption:has(#choices) { display: grid; grid-template-columns: auto 1fr; gap: 4px 10px; max-width: 460px; }
#tools #countdown { position: absolute; inset: auto 0 calc(50% + 24px); }
#countdown { display: flex; align-items: center; gap: 4px; color: #bba98f; font-size: 12px; line-height: 1; }
#countdown progress { flex: 1; width: 0; height: 5px; margin: 0; }
#countdown span { width: 2em; text-align: right; white-space: nowrap; font-variant-numeric: tabular-nums; }

/* The three names share one row, however narrow, and a long title wraps under its name. */
#choices { grid-column: 1 / -1; display: flex; gap: 4px; }
#choices button { flex: 1 1 auto; flex-direction: column; gap: 0; min-width: min-content; height: auto; min-height: 40px; padding: 2px 3px; line-height: 1.15; white-space: normal; }
#choices strong { font-size: clamp(12px, 1.6vw, 15px); font-weight: 600; }
#choices small { color: inherit; font-size: clamp(12px, 1.5vw, 14px); font-style: italic; font-weight: 400; }

#tools { grid-area: tools; position: relative; display: flex; align-items: center; gap: 4px; margin-right: 20px; }
#again { flex-shrink: 1; line-height: 1.15; white-space: normal; }
#tools [aria-pressed="true"] { color: #1d1714; background: #c9a25e; }
#tools .icon:disabled { color: inherit; background: none; opacity: 0.25; }

/* On a small screen the buttons close up, to leave room for the caption or for each other. */
@media (orientation: landscape) and (max-width: 780px), (max-width: 359px) {
  #tools { gap: 0; }
  #tools .primary { margin-right: 4px; }
  #again { width: 7em; padding-inline: 0.4em; }
}

/* On a phone that's on its side, the round window gives up some room too. */
@media (orientation: landscape) and (max-width: 780px) {
  main { --window: min(max(120px, 34vh), 22vw, 100vw - 560px); --gutter: 12px; }
  #tools { margin: 0 8px 0 -4px; }
}

/* If it's narrower still, the buttons and the time left get a row of their own. */
@media (orientation: landscape) and (width < 640px) {
  main {
    --window: 100px;
    grid-template:
      "wall   wall" minmax(0, 62vw)
      "window miniature" 44px
      "window caption" minmax(76px, auto)
      "tools  tools" 48px
      / calc(var(--window) + var(--gutter)) minmax(0, 1fr);
  }

  #window { margin-bottom: 8px; }
  #caption { margin-right: var(--gutter); }
  #tools { justify-content: end; margin: 0 var(--gutter) 4px; }
  #tools #countdown { position: static; flex: 1; margin-right: 8px; }
  #again { width: auto; padding-inline: 0.86em; }
}

/* On a tall screen the wall keeps a whole scene in view, and the window goes below it. */
@media (max-aspect-ratio: 1) {
  main {
    --wall: min(68vw, 45dvh, 100dvh - 296px);
    --window: clamp(80px, 100dvh - var(--wall) - 250px, 62vw);
    grid-template: "wall" var(--wall) "miniature" 44px "window" 1fr "caption" 104px "tools" 56px / minmax(0, 1fr);
  }

  #miniature { margin: 12px 12px 0; }
  #window { place-self: center; margin: 0; }
  #caption { padding: 0 12px; text-align: center; }
  #caption h2 { font-size: 19px; }
  #caption:has(#choices) { box-sizing: border-box; width: 100%; justify-self: center; }
  #tools { justify-content: end; margin: 0 12px; }
}

/* The canvas stays dark in a contrast theme, so the theme's ink mustn't lie straight on it. */
@media (forced-colors: active) {
  #tools .icon { background: ButtonFace; }
  #tools .icon[aria-pressed="true"] { color: HighlightText; background: Highlight; }
  #tools .icon:disabled { color: GrayText; background: ButtonFace; border-style: dashed; opacity: 0.6; }
  #countdown progress { forced-color-adjust: none; appearance: none; }
}

@media (forced-colors: active) and (prefers-color-scheme: light) {
  :focus-visible, #miniature:has(:focus-visible) { outline-color: Canvas; }
}

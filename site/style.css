@import "stet/look";
@palette { color: #d4942a; gray: warm }

:root {
  --font-sans: "Iowan Old Style", Palatino, Georgia, "Liberation Serif", serif;
  --font-heading: var(--font-sans);
}

/* The canvas lies behind everything, and draws wherever #wall, #window and #miniature are put. */
html, body { margin: 0; height: 100%; overflow: hidden; background: #1d1714; }
canvas { position: fixed; inset: 0; width: 100%; height: 100%; z-index: -1; }

/* A browser would take a swipe as Back, Forward or a reload, and the mural would be lost. */
html { overscroll-behavior: none; }

/* ## The parts

   A layout, further down, gives `main` its grid, and sets --window and --tools-margin. */
main {
  --miniature-row: 44px; /* The miniature is 32px high, with 12px above it. */
  --least-window: 80px;
  position: fixed;
  inset: 0;
  display: grid;
  align-content: center;
  color: #f0e4cf;
}

#window { grid-area: window; width: var(--window); height: var(--window); border-radius: 50%; }
#wall { grid-area: wall; cursor: grab; touch-action: none; }
#wall.choosing { cursor: pointer; }
#miniature { grid-area: miniature; cursor: ew-resize; touch-action: none; user-select: none; }
#miniature input { display: block; width: 100%; height: 100%; min-height: 0; margin: 0; opacity: 0; pointer-events: none; }
#miniature:has(:focus-visible) { outline: 2px solid #c9a25e; outline-offset: 2px; }
#sorry { grid-area: wall; place-self: center; }

h1 {
  grid-area: wall;
  place-self: start center;
  margin: 0.5em 0;
  color: #3a3040;
  font: italic 400 min(5vw, 6.5vh) / 1.2 var(--font-heading);
  pointer-events: none;
  transition: opacity 2s;
}

h1.gone { opacity: 0; }
main:has(#sorry) h1 { color: inherit; }

#caption { grid-area: caption; align-self: center; }
#caption h2 { margin: 0; font: italic 400 clamp(16px, 2vw, 23px) / 1.25 var(--font-heading); }
#caption p { margin: 3px 0 0; color: #bba98f; font-size: clamp(12px, 1.5vw, 14px); line-height: 1.3; font-variant-numeric: tabular-nums; }

/* The time left is beside the question, or over "Back to now" while the choice is waiting. */
#caption:has(#choices) { display: grid; grid-template-columns: auto 1fr; gap: 4px 10px; max-width: 460px; }
#tools #countdown { position: absolute; inset: auto 0 calc(50% + 24px); }
#countdown { display: flex; align-items: center; gap: 4px; color: #bba98f; font-size: 12px; line-height: 1; }
#countdown progress { flex: 1; width: 0; height: 5px; margin: 0; }
#countdown span { width: 2em; text-align: right; white-space: nowrap; font-variant-numeric: tabular-nums; }

/* The three names share one row, however narrow, and a long title wraps under its name. */
#choices { grid-column: 1 / -1; display: flex; gap: 4px; }
#choices button { flex: 1 1 auto; flex-direction: column; gap: 0; min-width: min-content; height: auto; min-height: 40px; padding: 2px 3px; line-height: 1.15; white-space: normal; }
#choices strong { font-size: clamp(12px, 1.6vw, 15px); font-weight: 600; }
#choices small { color: inherit; font-size: clamp(12px, 1.5vw, 14px); font-style: italic; font-weight: 400; }

#tools {
  grid-area: tools;
  position: relative;
  display: flex;
  justify-content: end;
  align-items: center;
  gap: var(--button-gap, 4px);
  margin: var(--tools-margin);
}

/* A button with words stays 4px from the small ones, even where those close up. */
#tools .primary { margin-right: calc(4px - var(--button-gap, 4px)); }
#again { flex-shrink: 1; line-height: 1.15; white-space: normal; }
#tools [aria-pressed="true"] { color: #1d1714; background: #c9a25e; }
#tools .icon:disabled { color: inherit; background: none; opacity: 0.25; }

/* ## The layouts

   Each screen gets exactly one of these four.

     Wide      on its side, and over 780px wide    the window, caption and buttons are side by side
     Snug      on its side, from 640px to 780px    the same, with less room round each
     Narrow    on its side, and under 640px        the buttons have a row of their own
     Upright   square, or taller than it's wide    each part has a row of its own

   The widths are worked out for a finger, which makes each small button 44px. src/layout.tests
   checks that everything fits. */

/* Wide, snug and narrow. The round window is at the left. It rises over the wall, and stretches no
   row. A scene is 160 by 100, so a wall that's at most 62vw high shows all of one. If a font needs
   more room than the caption's row has, the wall gives it up. */
@media (orientation: landscape) {
  main {
    --wall-row: minmax(0, 62vw);
    --window-column: calc(var(--window) + var(--gutter));
    --side-by-side:
      "wall   wall      wall" var(--wall-row)
      "window miniature miniature" var(--miniature-row)
      "window caption   tools" minmax(84px, auto)
      / var(--window-column) minmax(0, 1fr) auto;
    column-gap: var(--gutter);
  }

  #window { place-self: end; margin-block: calc(-1 * var(--window)) var(--below-window); }
  #miniature { margin: 12px var(--gutter) 0 0; }
}

/* Wide. Any narrower, and "Find another pebble" on one line would leave the caption too little. */
@media (orientation: landscape) and (width > 780px) {
  main {
    --gutter: 20px;
    --window: clamp(120px, min(34vh, 22vw), 340px);
    --below-window: 32px;
    --tools-margin: 0 var(--gutter) 0 0;
    grid-template: var(--side-by-side);
  }
}

/* Snug. The window gets only the width that the rest of its row leaves. That rest is 560px: 228 for
   the caption, 292 for the five buttons at the end, and 40 for the gaps. At 640px, the window is
   down to its least. */
@media (orientation: landscape) and (640px <= width <= 780px) {
  main {
    --gutter: 12px;
    --beside-window: calc(228px + 292px + 40px);
    --window: min(max(120px, 34vh), 22vw, 100vw - var(--beside-window));
    --below-window: 32px;
    --button-gap: 0px;
    --tools-margin: 0 8px 0 -4px;
    grid-template: var(--side-by-side);
  }
}

/* Narrow. While the choice is waiting, the time left fills the start of the buttons' row. */
@media (orientation: landscape) and (width < 640px) {
  main {
    --gutter: 12px;
    --window: 100px;
    --below-window: 8px;
    --button-gap: 0px;
    --tools-margin: 0 var(--gutter) 4px;
    grid-template:
      "wall   wall" var(--wall-row)
      "window miniature" var(--miniature-row)
      "window caption" minmax(76px, auto)
      "tools  tools" 48px
      / var(--window-column) minmax(0, 1fr);
  }

  #caption { margin-right: var(--gutter); }
  #tools #countdown { position: static; flex: 1; margin-right: 8px; }
}

/* Upright. Three rows are fixed, and the wall and the window share the height that's left. The wall
   takes enough to show most of a scene, but always leaves the least window 12px to spare. The
   window then takes all but 46px of its own row. */
@media (orientation: portrait) {
  main {
    --caption-row: 104px;
    --tools-row: 56px;
    --shared: calc(100dvh - var(--miniature-row) - var(--caption-row) - var(--tools-row));
    --wall: min(68vw, 45dvh, var(--shared) - var(--least-window) - 12px);
    --window: clamp(var(--least-window), var(--shared) - var(--wall) - 46px, 62vw);
    --tools-margin: 0 12px;
    grid-template:
      "wall" var(--wall)
      "miniature" var(--miniature-row)
      "window" 1fr
      "caption" var(--caption-row)
      "tools" var(--tools-row)
      / minmax(0, 1fr);
  }

  #window { place-self: center; }
  #miniature { margin: 12px 12px 0; }
  #caption { padding: 0 12px; text-align: center; }
  #caption h2 { font-size: 19px; }
  #caption:has(#choices) { box-sizing: border-box; width: 100%; justify-self: center; }
}

/* The five buttons at the end need 360px. An upright screen that has less closes them up. */
@media (orientation: portrait) and (width <= 359px) {
  main { --button-gap: 0px; }
}

/* There, and in the snug layout, "Find another pebble" takes two lines. */
@media (orientation: portrait) and (width <= 359px), (orientation: landscape) and (640px <= width <= 780px) {
  #again { width: 7em; padding-inline: 0.4em; }
}

/* ## Contrast themes */

/* The canvas stays dark in a contrast theme, so the theme's ink mustn't lie straight on it. */
@media (forced-colors: active) {
  #tools .icon { background: ButtonFace; }
  #tools .icon[aria-pressed="true"] { color: HighlightText; background: Highlight; }
  #tools .icon:disabled { color: GrayText; background: ButtonFace; border-style: dashed; opacity: 0.6; }
  #countdown progress { forced-color-adjust: none; appearance: none; }
}

@media (forced-colors: active) and (prefers-color-scheme: light) {
  :focus-visible, #miniature:has(:focus-visible) { outline-color: Canvas; }
}

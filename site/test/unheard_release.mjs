#!/usr/bin/env node
// A menu or another window can take the mouse in mid-drag, and the page never hears the button rise.
import assert from "node:assert/strict";
import { withPage } from "./chromium.mjs";

await withPage(800, 528, async tab => {
  const place = () => tab.run(() => Number(document.querySelector("#miniature input").value));
  const mouse = (type, x, y, isDown) =>
    tab.send("Input.dispatchMouseEvent", {
      type,
      x,
      y,
      button: isDown ? "left" : "none",
      buttons: isDown ? 1 : 0,
      force: isDown ? 0.5 : 0,
    });

  await tab.play(80);
  for (const [part, y] of [["wall", 100], ["miniature", 428]]) {
    for (const hasMoved of [true, false]) {
      const before = await place();
      await mouse("mousePressed", 220, y, true);
      if (hasMoved) await mouse("mouseMoved", 230, y, true);
      const left = await place();
      if (hasMoved) assert.ok(left < before, `a drag on the ${part} slides back`);

      for (const x of [240, 260, 300]) await mouse("mouseMoved", x, y, false);
      assert.equal(await place(), left, `the ${part} follows a mouse with no button down`);
    }
  }
});

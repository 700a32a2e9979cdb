#!/usr/bin/env node
// The browser keeps its own account of a fast swipe, and that mustn't cost the next touch.
// test_tabs' fingers are too slow to show this.
import assert from "node:assert/strict";
import { setTimeout as sleep } from "node:timers/promises";
import { withPage } from "./chromium.mjs";

const places = { wall: 100, miniature: 290, "round window": 400, caption: 580, buttons: 630 };

await withPage(390, 664, async tab => {
  await tab.send("Emulation.setTouchEmulationEnabled", { enabled: true, maxTouchPoints: 5 });
  const touch = (type, touchPoints) => tab.send("Input.dispatchTouchEvent", { type, touchPoints });

  // Each finger goes from [x, y] by [dx, dy].
  async function stroke(...fingers) {
    const at = part =>
      fingers.map(([x, y, dx, dy], id) => ({ id, x: x + dx * part, y: y + dy * part }));
    await touch("touchStart", at(0));
    for (let step = 1; step <= 6; step++) await touch("touchMove", at(step / 6));
    await touch("touchEnd", []);
  }

  async function holdsSoon(question) {
    for (let tries = 0; tries < 50; tries++) {
      if (await tab.run(question)) return true;
      await sleep(100);
    }

    return false;
  }

  await tab.play(40);
  const lost = [];
  for (const [part, y] of Object.entries(places)) {
    for (const counts of [[1], [2], [2, 1]]) {
      for (const count of counts) {
        await stroke(...[[150, y, 230, 0], [110, y, 230, 0]].slice(0, count));
      }

      // The whole mural is opened by a tap on its button, and closed by one on a scene.
      await stroke([308, 636, 0, 0]);
      const opened = await holdsSoon(() => document.querySelector("[aria-pressed=true]") !== null);
      if (!opened) await tab.press("w");
      await stroke([100, 130, 0, 0]);
      const closed = await holdsSoon(() => document.querySelector("[aria-pressed=true]") === null);
      if (!closed) await tab.press("w");
      if (!opened || !closed) lost.push(`${opened ? "wall" : "button"} after ${counts} on ${part}`);
    }
  }

  assert.deepEqual(lost, []);

  // A pinch still zooms the page, and a finger then moves it.
  await stroke([170, 400, -100, 0], [220, 400, 100, 0]);
  assert.ok(await holdsSoon(() => visualViewport.scale > 2), "a pinch zooms");
  await tab.run(() => (window.wasAt = visualViewport.offsetLeft));
  await stroke([150, 400, 100, 0]);
  assert.ok(await holdsSoon(() => visualViewport.offsetLeft < wasAt), "a finger moves the page");
});

#!/usr/bin/env node
// A contrast theme recolors the page, but not the dark canvas behind it. This reads the pixels.
import assert from "node:assert/strict";
import { withPage } from "./chromium.mjs";

// This runs in the page, and gives the luminance of each pixel of a picture.
async function luminances(png) {
  const bytes = Uint8Array.from(atob(png), letter => letter.charCodeAt(0));
  const picture = await createImageBitmap(new Blob([bytes]));
  const pen = new OffscreenCanvas(picture.width, picture.height).getContext("2d");
  pen.drawImage(picture, 0, 0);
  const { data } = pen.getImageData(0, 0, picture.width, picture.height);
  const light = level => (level <= 10 ? level / 3294 : ((level / 255 + 0.055) / 1.055) ** 2.4);
  return Array.from({ length: data.length / 4 }, (_, k) => {
    const [red, green, blue] = [...data.slice(k * 4, k * 4 + 3)].map(light);
    return 0.2126 * red + 0.7152 * green + 0.0722 * blue;
  });
}

// The luminances of an element, and of a margin round it, which may be negative.
async function look(tab, selector, margin = 0) {
  const { x, y, width, height } = await tab.run(wanted => {
    for (const animation of document.getAnimations()) animation.finish();
    return document.querySelector(wanted).getBoundingClientRect().toJSON();
  }, selector);
  const clip = { x: x - margin, y: y - margin, width: width + 2 * margin, height: height + 2 * margin };
  const { data } = await tab.send("Page.captureScreenshot", { clip: { ...clip, scale: 1 } });
  return tab.run(luminances, data);
}

const ratio = (a, b) => (Math.max(a, b) + 0.05) / (Math.min(a, b) + 0.05);
const contrast = pixels => ratio(Math.max(...pixels), Math.min(...pixels));
const changed = (before, after) => before.filter((was, k) => ratio(was, after[k]) >= 3).length;

const button = label => `[aria-label="${label}"]`;
const [pause, hand] = [button("Pause"), button("Leave a handprint")];
const smallButtons = [pause, button("Hurry"), button("See the whole mural"), hand];
const faults = [];

for (const theme of ["light", "dark"]) {
  const expect = (holds, fault) => holds || faults.push(`${theme}: ${fault}`);

  await withPage(1280, 720, async tab => {
    async function expectIconsPlain(moment) {
      for (const selector of smallButtons) {
        expect(contrast(await look(tab, `${selector} svg`)) >= 3, `${selector} is faint ${moment}`);
      }
    }

    const features = [
      { name: "forced-colors", value: "active" },
      { name: "prefers-color-scheme", value: theme },
    ];
    await tab.send("Emulation.setEmulatedMedia", { features });
    await tab.play(22);
    await expectIconsPlain("at first");

    const [off, bright] = [await look(tab, pause), await look(tab, `${hand} svg`)];
    await tab.press("p");
    await tab.press("m");
    await expectIconsPlain("after P and M");
    expect(changed(off, await look(tab, pause)) > off.length / 2, "Pause doesn't look on");
    const dimmed = await look(tab, `${hand} svg`);
    expect(contrast(dimmed) < contrast(bright) / 2, "the hand doesn't look dimmed");

    // Whatever is on the page must show what's in it, and whether it has the focus.
    async function expectAllPlain(moment) {
      const { shown, focusable } = await tab.run(() => {
        const all = [...document.querySelectorAll("main *:not(.floating-panel, .floating-panel *)")];
        for (const [k, element] of all.entries()) element.dataset.part = k;
        const matching = selector =>
          all
            .filter(element => element.matches(selector))
            .map(part => [`[data-part="${part.dataset.part}"]`, part.ariaLabel ?? part.tagName]);
        return {
          shown: matching("h2, p, span, strong, small, svg, #tools .primary"),
          focusable: matching("button:enabled, input"),
        };
      });

      for (const [selector, name] of shown) {
        expect(contrast(await look(tab, selector)) >= 3, `${name} is faint ${moment}`);
      }

      expect(contrast(await look(tab, "progress", -1.5)) >= 3, `the bar tells no time ${moment}`);
      for (const [selector, name] of focusable) {
        const before = await look(tab, selector, 4);
        await tab.run(wanted => document.querySelector(wanted).focus(), selector);
        const ring = changed(before, await look(tab, selector, 4));
        await tab.run(() => document.activeElement.blur());
        expect(ring >= 100, `the focus doesn't show on ${name} ${moment}`);
      }
    }

    const title = () => tab.run(() => document.querySelector("h2").textContent);
    await tab.press("p");
    await tab.press("h");
    await tab.play(25);
    while ((await title()) !== "Who will swallow it?") await tab.play(2);
    await tab.play(1);
    await expectAllPlain("at the choice");
    await tab.press("ArrowLeft");
    await expectAllPlain("looking back");
  });
}

assert.deepEqual(faults, []);

#!/usr/bin/env node
// In a high-contrast theme, the lamps can still be told apart. It goes by the pixels on the screen.
import assert from "node:assert/strict";
import { withChromium } from "./support/chromium.mjs";

// Runs in the page, and gives each match's colors near its top and its bottom.
async function readPixels(png, selector) {
  const picture = await createImageBitmap(new Blob([Uint8Array.fromBase64(png)]));
  const pen = new OffscreenCanvas(picture.width, picture.height).getContext("2d");
  pen.drawImage(picture, 0, 0);
  const { data } = pen.getImageData(0, 0, picture.width, picture.height);
  const colorAt = (x, y) => {
    const at = 4 * (Math.floor(y) * picture.width + Math.floor(x));
    return [...data.subarray(at, at + 3)];
  };

  return [...document.querySelectorAll(selector)].map(element => {
    const { x, y, width, height } = element.getBoundingClientRect();
    return {
      glow: element.dataset.glow,
      colors: [...colorAt(x + width / 2, y + 1.5), ...colorAt(x + width / 2, y + height - 1.5)],
    };
  });
}

async function look(tab, selector) {
  const { data } = await tab.send("Page.captureScreenshot");
  return tab.run(readPixels, data, selector);
}

const difference = (a, b) => Math.max(...a.colors.map((it, i) => Math.abs(it - b.colors[i])));

await withChromium(async open => {
  for (const theme of ["light", "dark"]) {
    const media = { "forced-colors": "active", "prefers-color-scheme": theme };
    const tab = await open({ height: 2600, media });
    const legend = await look(tab, ".legend .lamp");
    const players = "[data-player=amara], [data-player=ingrid], [data-player=niamh]";
    const lamps = await look(tab, `[data-row=movement-2] :is(${players})`);
    assert.deepEqual(lamps.map(it => it.glow), ["playing", "waiting", "unlit"]);
    for (const lamp of lamps) {
      const alike = among => among.filter(it => difference(it, lamp) < 64).map(it => it.glow);
      assert.deepEqual(alike(lamps), [lamp.glow], `${lamp.glow} looks like another, in ${theme}`);
      assert.deepEqual(alike(legend), [lamp.glow], `${lamp.glow} isn't as in the legend, in ${theme}`);
    }
  }
});

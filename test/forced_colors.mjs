#!/usr/bin/env node
// In a high-contrast theme, the lamps can still be told apart. It goes by the pixels on the screen.
import assert from "node:assert/strict";
import { withChromium } from "./support/chromium.mjs";

// Runs in the page, and gives each match's colors near its top and its bottom, and the greatest
// contrast on the way down through it, from just outside. That's at its middle, or else at `column`.
async function readPixels(png, selector, column) {
  const picture = await createImageBitmap(new Blob([Uint8Array.fromBase64(png)]));
  const pen = new OffscreenCanvas(picture.width, picture.height).getContext("2d");
  pen.drawImage(picture, 0, 0);
  const { data } = pen.getImageData(0, 0, picture.width, picture.height);
  const colorAt = (x, y) => {
    const at = 4 * (Math.floor(y) * picture.width + Math.floor(x));
    return [...data.subarray(at, at + 3)];
  };

  const luminance = color =>
    [0.2126, 0.7152, 0.0722].reduce((sum, share, i) => sum + share * (color[i] / 255) ** 2.2, 0.05);

  return [...document.querySelectorAll(selector)].map(element => {
    const { x, y, width, height } = element.getBoundingClientRect();
    const middle = column ?? x + width / 2;
    const line = Array.from({ length: height + 4 }, (_, i) => luminance(colorAt(middle, y - 2 + i)));
    return {
      contrast: Math.max(...line) / Math.min(...line),
      glow: element.dataset.glow,
      colors: [...colorAt(middle, y + 1.5), ...colorAt(middle, y + height - 1.5)],
    };
  });
}

async function look(tab, selector, column) {
  const { data } = await tab.send("Page.captureScreenshot");
  return tab.run(readPixels, data, selector, column);
}

const difference = (a, b) => Math.max(...a.colors.map((it, i) => Math.abs(it - b.colors[i])));

await withChromium(async open => {
  for (const theme of ["light", "dark"]) {
    const media = { "forced-colors": "active", "prefers-color-scheme": theme };
    const tab = await open({ height: 2600, media });
    const legend = await look(tab, ".legend .lamp");
    const players = "[data-player=amara], [data-player=ingrid], [data-player=niamh]";
    const lamps = await look(tab, `[data-row=movement-2] :is(${players})`);
    assert.deepEqual(lamps.map(it => it.glow), ["playing", "waiting", "unlit"]);
    for (const lamp of lamps) {
      const alike = among => among.filter(it => difference(it, lamp) < 64).map(it => it.glow);
      assert.deepEqual(alike(lamps), [lamp.glow], `${lamp.glow} looks like another, in ${theme}`);
      assert.deepEqual(alike(legend), [lamp.glow], `${lamp.glow} isn't as in the legend, in ${theme}`);
    }

    // The same goes for every lamp, in open rows and the selected one too, and on a phone.
    for (const width of [390, 1920]) {
      await tab.resize(width, 3600);
      const all = await look(tab, ".lamp"), legend = all.slice(0, 4);
      assert(all.length > 40 * 43);
      for (const lamp of all) {
        const where = `a lamp that's ${lamp.glow}, in ${theme} at ${width}`;
        assert(lamp.contrast >= 3, `There's no seeing ${where}`);
        const alike = legend.filter(it => difference(it, lamp) < 64).map(it => it.glow);
        assert.deepEqual(alike, [lamp.glow], `The legend doesn't explain ${where}`);
      }
    }

    // The line that marks a drop is just a color too. The row has no words at 250 pixels.
    const [from, to] = await tab.run(() => ["movement-4", "movement-1"]
      .map(id => document.querySelector(`[data-row=${id}]`).getBoundingClientRect().bottom - 4));
    const mouse = (type, y) => tab.send("Input.dispatchMouseEvent", { type, x: 200, y, button: "left" });
    await mouse("mousePressed", from);
    await mouse("mouseMoved", to);
    await tab.settle();
    const [marked] = await look(tab, "[data-drop=below]", 250);
    assert(marked.contrast >= 3, `There's no seeing where a row would drop, in ${theme}`);
  }
});

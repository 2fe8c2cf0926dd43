#!/usr/bin/env node
// Nothing that has to be read is cut short, whatever the browser's font.
import assert from "node:assert/strict";
import { withChromium } from "./support/chromium.mjs";

await withChromium(async open => {
  for (const font of [18, 20, 24]) {
    const tab = await open({ font });
    await tab.click("Call sheet");
    for (const width of [1920, 390]) {
      await tab.resize(width, 1000);

      // On a phone, each cell has its own heading.
      const whole = await tab.run(() => [...document.querySelectorAll("th, td")]
        .filter(cell => cell.checkVisibility() && cell.scrollWidth <= cell.clientWidth)
        .flatMap(cell => [cell.textContent, getComputedStyle(cell, "::before").content]));
      for (const words of ["19:00–21:05", "8 h 35 min", "Oboe 2 / English horn", "Thu afternoon"]) {
        assert(whole.some(it => it.includes(words)), `${words} is cut, at ${font} in ${width}`);
      }
    }
  }
});

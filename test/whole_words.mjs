#!/usr/bin/env node
// Nothing that has to be read is cut short, whatever the browser's font.
import assert from "node:assert/strict";
import { withChromium } from "./support/chromium.mjs";

// Runs in the page, and lists the texts under an element that are clipped where no scrolling brings
// them back, stray out of their cell or row, or overlap another.
function illegible(selector) {
  const faults = [], seen = [];
  const walker = document.createTreeWalker(document.querySelector(selector), NodeFilter.SHOW_TEXT);
  for (let text; text = walker.nextNode();) {
    if (text.parentElement.closest(".sr-only") || !text.parentElement.checkVisibility()) continue;
    const range = new Range();
    range.selectNode(text);
    for (const line of range.getClientRects()) {
      for (let box = text.parentElement; box; box = box.parentElement) {
        const { overflowX, paddingRight } = getComputedStyle(box), edge = box.getBoundingClientRect();
        if (overflowX === "auto") break;
        const fits = line.left > edge.left - 1 && line.right < edge.right - parseFloat(paddingRight) + 1
          && line.top > edge.top - 3 && line.bottom < edge.bottom + 3;
        if (!fits && (overflowX !== "visible" || box.matches("td, th, .cells, html"))) {
          faults.push(`${text.data} is cut`);
        }
      }

      const other = seen.find(it => it.text !== text
        && Math.min(it.line.right, line.right) - Math.max(it.line.left, line.left) > 1
        && Math.min(it.line.bottom, line.bottom) - Math.max(it.line.top, line.top) > 3);
      if (other) faults.push(`${text.data} overlaps ${other.text.data}`);
      seen.push({ text, line });
    }
  }

  return seen.length < 100 ? ["there's too little to read"] : faults;
}

async function expectLegible(tab, selector, where) {
  const faults = await tab.run(illegible, selector);
  assert(faults.length === 0, `${where}: ${faults.length} faults, as ${faults.slice(0, 3).join("; ")}`);
}

async function typeLongNames(tab) {
  await tab.click("Program");
  await tab.click("Edit soloist");
  await tab.save("María de los Ángeles Fernández-Castellanos y Montenegro", "viola da gamba and baryton");
  await tab.click("Edit Brahms Symphony No. 1");
  await tab.save("Tchaikovsky", "Symphony No. 6 in B minor, Pathétique, in the revised edition");
  await tab.click("Edit IV. Finale");
  await tab.save("IV. Adagio" + "lamentoso".repeat(12));
}

await withChromium(async open => {
  for (const font of [18, 20, 24]) {
    const tab = await open({ font });
    await tab.click("Call sheet");
    for (const width of [1920, 390]) {
      await tab.resize(width, 1000);

      // On a phone, each cell has its own heading.
      const whole = await tab.run(() => [...document.querySelectorAll("th, td")]
        .filter(cell => cell.checkVisibility() && cell.scrollWidth <= cell.clientWidth)
        .flatMap(cell => [cell.textContent, getComputedStyle(cell, "::before").content]));
      for (const words of ["19:00–21:05", "8 h 35 min", "Oboe 2 / English horn", "Thu afternoon"]) {
        assert(whole.some(it => it.includes(words)), `${words} is cut, at ${font} in ${width}`);
      }
    }
  }

  for (const font of [16, 17, 20, 24]) {
    const tab = await open({ font });
    await typeLongNames(tab);
    await tab.click("Call sheet");
    for (const width of [1920, 1280, 1000, 700, 390, 320]) {
      await tab.resize(width, 1000);
      await expectLegible(tab, ".sheet-table table", `The call sheet at ${font} in ${width}`);
    }

    // These are what the margins leave of A4, upright and on its side.
    await tab.send("Emulation.setEmulatedMedia", { media: "print" });
    await tab.resize(733, 1031);
    await expectLegible(tab, ".app", `The printed call sheet at ${font}`);
    if (font === 16) {
      const { data } = await tab.send("Page.printToPDF", { preferCSSPageSize: true });
      assert.equal(atob(data).match(/\/Type \/Page\b/g).length, 1, "The call sheet takes one page");
    }

    await tab.click("Running order");
    for (const width of [1047, 718]) {
      await tab.resize(width, 718);
      await expectLegible(tab, ".app", `The printed running order at ${font} in ${width}`);
    }
  }
});

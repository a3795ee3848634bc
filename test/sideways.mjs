#!/usr/bin/env node
// Held sideways, a duel, a replay and a try fit the window, and no text lies over other text.
import { sampleBout } from "./support/bouts.mjs";
import { inChromium } from "./support/chromium.mjs";

// These have the smallest window that README.md promises, and both sides of each step in style.css.
const widths = [568, 656, 657, 769, 897, 1400];
const heights = [304, 344, 345, 368, 369, 544];

// Runs in the page, and returns what doesn't fit.
function misfits() {
  // A new height swells for a moment as it arrives.
  for (const animation of document.getAnimations()) animation.finish();

  const all = selector => [...document.querySelectorAll(selector)].filter(element => element.checkVisibility());
  const overlaps = (a, b) => a.left < b.right && b.left < a.right && a.top < b.bottom && b.top < a.bottom;
  const isInside = (a, b) => a.left > b.left - 1 && a.right < b.right + 1 && a.top > b.top - 1 && a.bottom < b.bottom + 1;

  // Each line of text, without the room that its font leaves above and below the letters.
  const lines = all("main *:not(.sr-only, .sr-only *, option)").flatMap(element => [...element.childNodes]
    .filter(node => node.nodeType === Node.TEXT_NODE && node.data.trim())
    .flatMap(node => {
      const range = new Range(), height = 0.8 * parseFloat(getComputedStyle(element).fontSize);
      range.selectNode(node);
      return [...range.getClientRects()].map(box => ({
        element,
        name: `"${node.data}"`,
        box: new DOMRect(box.x + 0.1, box.y + (box.height - height) / 2, box.width - 0.2, height),
      }));
    }));

  const parts = all("button:not(.slot), select, input, canvas").map(element => (
    { element, name: element.ariaLabel ?? element.textContent, box: element.getBoundingClientRect() }
  ));

  const faults = all("html, .arena, .corner, .choices")
    .filter(element => element.scrollWidth > element.clientWidth || element.scrollHeight > element.clientHeight)
    .map(element => `${element.className || "the page"} overflows`);

  for (const { name, box } of [...lines, ...parts]) {
    if (!isInside(box, new DOMRect(0, 0, innerWidth, innerHeight))) faults.push(`${name} is out of the window`);
  }

  for (const [index, line] of lines.entries()) {
    // The board's own words lie over its canvas, and the slider's marks over the slider.
    const foreign = parts.filter(part => !(part.element.closest(".board, .track") ?? part.element).contains(line.element));
    for (const other of [...lines.slice(0, index), ...foreign]) {
      if (overlaps(line.box, other.box)) faults.push(`${line.name} is over ${other.name}`);
    }
  }

  for (const { name, box } of parts) if (box.height < 24 && name !== "Beat") faults.push(`${name} is too small`);
  return faults;
}

// Runs in the page. Bouts that say this much are too rare to find.
function sayTheMost() {
  document.querySelector(".commentary").textContent =
    "Vesper threw orange as a self at height 8. You dropped orange and blue and green and white and violet!";
  document.querySelector(".turn .prompt")?.replaceChildren(Object.assign(document.createElement("strong"), {
    textContent: "Nothing saves any more. Hint: Throw an 8 to Vesper’s right hand. Careful: you’d drop on your next beat.",
  }));

  // A long bout's heights take all the room that they may.
  document.querySelector(".notation")?.style.setProperty("height", "100vh");
}

function pauseOnLastDrop() {
  const slider = document.querySelector("input");
  slider.value = slider.max;
  slider.dispatchEvent(new Event("input", { bubbles: true }));
}

await Promise.all([false, true].map(isTouch => inChromium(async (tab, report) => {
  async function check(what) {
    for (const width of widths) {
      for (const height of heights) {
        await tab.resize(width, height);
        for (const fault of await tab.run(misfits)) {
          report(`${what}, at ${width} by ${height} with ${isTouch ? "a finger" : "a mouse"}: ${fault}`);
        }
      }
    }
  }

  async function pressInReview(label, index) {
    await tab.press("Review");
    await tab.waitFor(".review li");
    await tab.press(label, index);
  }

  await tab.setTouchScreen(isTouch);
  for (const code of ["crowded", "every_height_open"].map(sampleBout)) {
    await tab.openBout(code);
    await tab.press("Hint");
    await check(code);
  }

  await tab.run(sayTheMost);
  await check("the wordiest duel");

  for (const code of ["saved_by_a_wait", "saved_by_a_steal"].map(sampleBout)) {
    await tab.openBout(code);
    await pressInReview("Show me", -1);
    await tab.waitFor(".frame");
    await check(`Show me in ${code}`);
  }

  await tab.run(sayTheMost);
  await check("the wordiest Show me");

  await tab.openBout(sampleBout("four_entries"));
  await pressInReview("Try again", 0);
  await check("a try");
  await tab.run(sayTheMost);
  await check("the wordiest try");

  await tab.openBout(sampleBout("four_entries"));
  await tab.run(pauseOnLastDrop);
  await tab.waitFor(".marks");
  await tab.run(sayTheMost);
  await check("the wordiest replay");
})));

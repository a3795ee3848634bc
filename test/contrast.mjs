#!/usr/bin/env node
// With forced colors, as a Windows contrast theme sets, the page still shows what its colors did.
import { sampleBout } from "./support/bouts.mjs";
import { inChromium } from "./support/chromium.mjs";

function luminance(color) {
  const [red, green, blue] = color.map(value => ((value / 255 + 0.055) / 1.055) ** 2.4);
  return 0.2126 * red + 0.7152 * green + 0.0722 * blue;
}

function contrast(a, b) {
  const [dark, light] = [luminance(a), luminance(b)].sort((x, y) => x - y);
  return (light + 0.05) / (dark + 0.05);
}

const pixelsOf = picture => picture.rows.flat();

// The commonest color.
function groundOf(picture) {
  const groups = Map.groupBy(pixelsOf(picture), String).values();
  return [...groups].sort((a, b) => b.length - a.length)[0][0];
}

const shareOf = (pixels, isCounted) => pixels.filter(isCounted).length / pixels.length;

// The share of two pictures' pixels that plainly differ in lightness, with no regard to hue.
function difference(a, b) {
  const pairs = a.rows.flatMap((row, y) => row.map((color, x) => [color, b.rows[y]?.[x] ?? color]));
  return shareOf(pairs, pair => contrast(...pair) >= 3);
}

// Runs in the page, and cuts each visible match, or just its text, out of a screenshot.
async function cutOut(png, selector, isJustText) {
  const image = await createImageBitmap(new Blob([Uint8Array.from(atob(png), byte => byte.charCodeAt(0))]));
  const pen = new OffscreenCanvas(image.width, image.height).getContext("2d");
  pen.drawImage(image, 0, 0);
  return [...document.querySelectorAll(selector)].filter(element => element.checkVisibility()).map(element => {
    const text = new Range();
    text.selectNode([...element.childNodes].findLast(node => node.textContent.trim()) ?? element);
    const box = (isJustText ? text : element).getBoundingClientRect();
    const { data, width, height } = pen.getImageData(...[box.x, box.y, box.width, box.height].map(Math.round));
    const rows = Array.from({ length: height }, (_, y) =>
      Array.from({ length: width }, (_, x) => [...data.subarray(4 * (y * width + x)).subarray(0, 3)]));
    return { name: element.textContent || element.parentNode.textContent, rows };
  });
}

await Promise.all(["dark", "light"].map(theme => inChromium(async (tab, report) => {
  const expect = (isTrue, fault) => isTrue || report(`${theme}: ${fault}`);
  const paper = theme === "dark" ? [0, 0, 0] : [255, 255, 255];

  async function pictures(selector, isJustText = false) {
    await tab.run(() => document.getAnimations().forEach(animation => animation.finish()));
    const { data } = await tab.send("Page.captureScreenshot");
    const found = await tab.run(cutOut, data, selector, isJustText);
    expect(found.length > 0, `nothing matches ${selector}`);
    return found;
  }

  async function expectReadable(selector) {
    for (const words of await pictures(selector, true)) {
      const ground = groundOf(words);
      expect(shareOf(pixelsOf(words), color => contrast(color, ground) >= 4.5) > 0.03, `"${words.name}" can't be read`);
    }
  }

  async function expectKey() {
    const samples = await pictures(".legend li > *");
    for (const sample of samples) {
      expect(shareOf(pixelsOf(sample), color => contrast(color, paper) >= 2.5) > 0.05, `"${sample.name}" has no sample`);
    }

    return samples;
  }

  const setForced = value => tab.send("Emulation.setEmulatedMedia", {
    features: [{ name: "forced-colors", value }, { name: "prefers-color-scheme", value: theme }],
  });

  await setForced("active");
  await tab.resize(1280, 1000);

  // Gold has no drops, and Teal has one.
  await tab.openBout(sampleBout("two_in_a_cell"));
  const marks = await pictures(".drops i");
  const drops = marks.map(mark => difference(mark, marks[0]) > 0.3 ? "x" : "-").join("");
  expect(drops === "---x--", `the drops look like ${drops}`);
  const middle = marks[0].rows.slice(6, -6).flatMap(row => row.slice(6, -6));
  expect(middle.every(color => contrast(color, middle[0]) < 1.5), "a drop that wasn't made has a cross");

  await expectReadable(".choices button");
  const [picked, ...others] = (await pictures(".choices button")).map(groundOf);
  expect(others.every(other => contrast(picked, other) >= 3), "the picked club's button doesn't stand out");

  const [open, attack] = await expectKey();
  expect(difference(open, attack) > 0.1, "an open slot's sample looks like a double booking's");

  // The board is drawn for a dark ground, so no theme may change it.
  async function expectOwnColors(selector) {
    const forced = await pictures(selector);
    await setForced("none");
    const own = await pictures(selector);
    await setForced("active");
    for (const [index, picture] of forced.entries()) {
      expect(difference(picture, own[index]) < 0.005, `${selector} ${index + 1} has lost its colors`);
    }
  }

  async function expectMarked(marked, plain) {
    const [a] = await pictures(marked), [b] = await pictures(plain);
    const rim = picture => ({ rows: [picture.rows[1].slice(8, -8)] });
    expect(difference(rim(a), rim(b)) > 0.5, `${marked} looks like ${plain}`);
  }

  await expectMarked(".corner.moving", ".corner:not(.moving)");
  await expectOwnColors(".board");
  for (const swatch of await pictures(".swatch")) {
    const color = groundOf(swatch);
    expect(Math.max(...color) - Math.min(...color) > 100, `"${swatch.name}" has no color`);
  }

  // Between them, these have every mark that a duel's key explains.
  const marksSeen = new Set();
  for (const code of ["friend-7", "friend-8-07r"]) {
    await tab.openBout(code);
    for (const [sample, mark] of [["open", ".quiet"], ["attack", ".attack"], ["drops_self", ".drops_self"]]) {
      const [inKey, onBoard] = await tab.run((sample, mark) => [[`.legend .${sample}`], [`.slot${mark}`, "::before"]]
        .map(([selector, part]) => {
          const element = document.querySelector(selector);
          return element && getComputedStyle(element, part).borderTop;
        }), sample, mark);
      if (onBoard) marksSeen.add(onBoard);
      expect(!onBoard || onBoard === inKey, `the key has ${inKey}, for a slot that has ${onBoard}`);
    }
  }

  expect(marksSeen.size === 3, "two kinds of slot look alike");

  // Every button can be read, on every screen.
  await tab.press("Sound");
  await expectReadable("header button:enabled span, .choices button");
  await tab.openBout(sampleBout("one_slip_each"));
  await tab.press("Review");
  await tab.waitFor(".review li");
  await expectReadable("dialog button");
  await tab.press("Show me", 1);
  await tab.waitFor(".frame");
  await expectReadable(".desk .row button, .notation li");
  await expectMarked(".notation .current", ".notation li:not(.current)");
  await expectKey();
  await expectOwnColors(".board");
  await tab.press("Review");
  await tab.press("Try again");
  await expectReadable(".desk button");
  await tab.press("New bout");
  await expectReadable(".rival > *");
})));

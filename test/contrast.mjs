#!/usr/bin/env node
// With forced colors, as a Windows contrast theme sets, the page still shows what its colors did.
import { inChromium } from "./support/chromium.mjs";

function luminance(color) {
  const [red, green, blue] = color.map(value => ((value / 255 + 0.055) / 1.055) ** 2.4);
  return 0.2126 * red + 0.7152 * green + 0.0722 * blue;
}

function contrast(a, b) {
  const [dark, light] = [luminance(a), luminance(b)].sort((x, y) => x - y);
  return (light + 0.05) / (dark + 0.05);
}

const pixelsOf = picture => picture.rows.flat();

// The commonest color.
function groundOf(picture) {
  const groups = Map.groupBy(pixelsOf(picture), String).values();
  return [...groups].sort((a, b) => b.length - a.length)[0][0];
}

const shareOf = (pixels, isCounted) => pixels.filter(isCounted).length / pixels.length;

// The share of two pictures' pixels that plainly differ in lightness, with no regard to hue.
function difference(a, b) {
  const pairs = a.rows.flatMap((row, y) => row.map((color, x) => [color, b.rows[y]?.[x] ?? color]));
  return shareOf(pairs, pair => contrast(...pair) >= 3);
}

// Runs in the page, and cuts each visible match, or just its text, out of a screenshot.
async function cutOut(png, selector, isJustText) {
  const image = await createImageBitmap(new Blob([Uint8Array.from(atob(png), byte => byte.charCodeAt(0))]));
  const pen = new OffscreenCanvas(image.width, image.height).getContext("2d");
  pen.drawImage(image, 0, 0);
  return [...document.querySelectorAll(selector)].filter(element => element.checkVisibility()).map(element => {
    const text = new Range();
    text.selectNode(element.lastChild ?? element);
    const box = (isJustText ? text : element).getBoundingClientRect();
    const { data, width, height } = pen.getImageData(...[box.x, box.y, box.width, box.height].map(Math.round));
    const rows = Array.from({ length: height }, (_, y) =>
      Array.from({ length: width }, (_, x) => [...data.subarray(4 * (y * width + x)).subarray(0, 3)]));
    return { name: element.textContent || element.parentNode.textContent, rows };
  });
}

await Promise.all(["dark", "light"].map(theme => inChromium(async (tab, report) => {
  const expect = (isTrue, fault) => isTrue || report(`${theme}: ${fault}`);
  const paper = theme === "dark" ? [0, 0, 0] : [255, 255, 255];

  async function pictures(selector, isJustText = false) {
    await tab.run(() => document.getAnimations().forEach(animation => animation.finish()));
    const { data } = await tab.send("Page.captureScreenshot");
    const found = await tab.run(cutOut, data, selector, isJustText);
    expect(found.length > 0, `nothing matches ${selector}`);
    return found;
  }

  async function expectReadable(selector) {
    for (const words of await pictures(selector, true)) {
      const ground = groundOf(words);
      expect(shareOf(pixelsOf(words), color => contrast(color, ground) >= 4.5) > 0.03, `"${words.name}" can't be read`);
    }
  }

  async function expectKey() {
    const samples = await pictures(".legend li > *");
    for (const sample of samples) {
      expect(shareOf(pixelsOf(sample), color => contrast(color, paper) >= 2.5) > 0.05, `"${sample.name}" has no sample`);
    }

    return samples;
  }

  await tab.send("Emulation.setEmulatedMedia", {
    features: [{ name: "forced-colors", value: "active" }, { name: "prefers-color-scheme", value: theme }],
  });
  await tab.resize(1280, 1000);

  // Gold has no drops, and Teal has one.
  await tab.openBout("friend-7-05l-25l-14l-37l");
  const marks = await pictures(".drops i");
  const drops = marks.map(mark => difference(mark, marks[0]) > 0.3 ? "x" : "-").join("");
  expect(drops === "---x--", `the drops look like ${drops}`);
  const middle = marks[0].rows.slice(6, -6).flatMap(row => row.slice(6, -6));
  expect(middle.every(color => contrast(color, middle[0]) < 1.5), "a drop that wasn't made has a cross");

  await expectReadable(".choices button");
  const [picked, ...others] = (await pictures(".choices button")).map(groundOf);
  expect(others.every(other => contrast(picked, other) >= 3), "the picked club's button doesn't stand out");

  const [open, attack] = await expectKey();
  expect(difference(open, attack) > 0.1, "an open slot's sample looks like a double booking's");
})));

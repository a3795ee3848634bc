#!/usr/bin/env node
// A click or a tap on the board does what the pixel under it shows.
import { sampleBout } from "./support/bouts.mjs";
import { inChromium } from "./support/chromium.mjs";

// These have two, four and five clubs in a cell, and then one that can't be picked beside one that can.
const bouts = [
  sampleBout("two_in_a_cell"),
  sampleBout("four_in_a_cell"),
  sampleBout("crowded"),
  "friend-1423-07l-25l-16l-34r-53l-43l",
];

const screens = [
  { width: 1280, height: 800 },
  { width: 768, height: 1024 },
  { width: 1024, height: 768, isTouch: true },
  { width: 390, height: 800, isTouch: true },
  { width: 568, height: 320, isTouch: true },
];

// Runs in the page. It sorts every pixel of the board by what it shows, and then by the element
// that would get its click, and returns the first, middle and last of each sort.
function survey() {
  const all = selector => [...document.querySelectorAll(selector)];
  const canvas = document.querySelector("#board"), board = canvas.getBoundingClientRect();
  const { data } = canvas.getContext("2d").getImageData(0, 0, canvas.width, canvas.height);
  const pixels = new Uint32Array(data.buffer);
  const colorAt = (x, y) => pixels[y * canvas.width + x];
  const asPixel = rgb => new Uint32Array(Uint8Array.of(...rgb.match(/\d+/g), 255).buffer)[0];
  const clubs = new Map(all(".swatch").map(swatch => [asPixel(swatch.style.backgroundColor), swatch.parentNode.textContent]));

  // Chromium snaps a box to whole pixels, and counts a pixel that only touches it as inside.
  const edge = 1.5;

  // How far a point is inside a box with rounded corners.
  const depthIn = (element, rounding) => {
    const box = element.getBoundingClientRect();
    const radius = Math.min(rounding, box.width / 2, box.height / 2);
    return ({ x, y }) => {
      const across = Math.abs(x - box.x - box.width / 2) - box.width / 2 + radius;
      const down = Math.abs(y - box.y - box.height / 2) - box.height / 2 + radius;
      return radius - Math.hypot(Math.max(across, 0), Math.max(down, 0)) - Math.min(Math.max(across, down), 0);
    };
  };

  const halos = all(".halo").map(halo => depthIn(halo, Infinity));
  const slots = all(".slot").map(slot => ({
    id: slot.id,
    whole: depthIn(slot, 10),
    number: depthIn(slot.querySelector("b"), 8),
    aroundNumber: depthIn(slot.querySelector("b"), 0),
  }));

  // A club's edge, band and glint are never far from its own color or its handle's.
  const reach = [-4, -3, -2, -1, 0, 1, 2, 3, 4], handle = asPixel("rgb(253, 243, 223)");
  const isNearClub = (x, y) => reach.some(across => reach.some(down => {
    const color = colorAt(x + across, y + down);
    return clubs.has(color) || color === handle;
  }));

  const meaningOf = (x, y, point) => {
    const numbered = slots.find(slot => slot.aroundNumber(point) > -edge);
    if (numbered) return numbered.number(point) > edge ? numbered.id : undefined;
    if (clubs.has(colorAt(x, y))) return clubs.get(colorAt(x, y));
    const inHalo = Math.max(...halos.map(halo => halo(point)));
    if (inHalo > -edge) return inHalo > edge ? "any club" : undefined;
    const slot = slots.find(slot => slot.whole(point) > edge);
    if (slot && !isNearClub(x, y)) return slot.id;
  };

  const sorts = new Map();
  for (let y = 0; y < canvas.height; y++) {
    for (let x = 0; x < canvas.width; x++) {
      const point = { x: Math.round(board.x) + x, y: Math.round(board.y) + y };
      const meaning = meaningOf(x, y, { x: point.x + 0.5, y: point.y + 0.5 });
      if (!meaning) continue;
      const element = document.elementFromPoint(point.x, point.y);
      if (!sorts.has(meaning)) sorts.set(meaning, new Map());
      if (!sorts.get(meaning).has(element)) sorts.get(meaning).set(element, []);
      sorts.get(meaning).get(element).push({ ...point, meaning });
    }
  }

  return [...sorts.values()].flatMap(sort => [...sort.values()])
    .flatMap(points => [...new Set([points[0], points[points.length >> 1], points.at(-1)])]);
}

const nowhere = { x: 1, y: 1 };

const clubsToPick = () =>
  [...document.querySelectorAll(".choices [aria-pressed]")].map(button => button.textContent);

const pickedClub = () => document.querySelector(".choices [aria-pressed=true]")?.textContent;

// Returns the club that's then picked, or the slot that was played, which it takes back.
async function outcomeOf(tab, point, isTouch) {
  await (isTouch ? tab.tap(point) : tab.click(point));
  const picked = await tab.run(pickedClub);
  if (picked) return picked;
  const move = await tab.run(() => JSON.parse(localStorage.bout).split("-").at(-1));
  await tab.press("Take back");

  // Otherwise the next tap on this slot would be dropped, as the second half of a double tap.
  await tab.click(nowhere);
  return `slot-${move}`;
}

// A tap is mostly waiting, so each screen has a browser of its own.
await Promise.all(screens.map(({ width, height, isTouch = false }) => inChromium(async (tab, report) => {
  await tab.setTouchScreen(isTouch);
  await tab.resize(width, height);
  for (const code of bouts) {
    await tab.openBout(code);
    const where = `${code} at ${width} by ${height}`;
    const clubs = await tab.run(clubsToPick), seen = new Set();

    // The first is a club to throw, if there is one, and the last is one to steal.
    for (const picked of [clubs[0], clubs.at(-1)]) {
      // A pointer that's left on a slot would draw its path, in the club's color.
      await tab.click(nowhere);
      await tab.press(picked);
      await tab.settle();
      for (const { meaning, ...point } of await tab.run(survey)) {
        seen.add(meaning);
        const outcome = await outcomeOf(tab, point, isTouch);
        if (meaning === "any club" ? !clubs.includes(outcome) : outcome !== meaning) {
          report(`${where}, after ${picked}: ${point.x}, ${point.y} shows ${meaning}, but gave ${outcome}`);
        }

        await tab.press(picked);
      }
    }

    for (const club of clubs) if (!seen.has(club)) report(`${where}: nothing shows for ${club}`);
  }
})));

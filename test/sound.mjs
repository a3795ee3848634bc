#!/usr/bin/env node
// Each throw sounds its height's note and a drop sounds four, but only with the sound on.
import { inChromium } from "./support/chromium.mjs";

// Runs in the page, and keeps each note's pitch and time as it's started.
function listen() {
  window.notes = [];
  const { start } = OscillatorNode.prototype;
  OscillatorNode.prototype.start = function (time) {
    window.notes.push({ pitch: this.frequency.value.toFixed(2), time });
    start.call(this, time);
  };
}

const takeNotes = () => window.notes.splice(0).sort((a, b) => a.time - b.time).map(note => note.pitch).join(" ");

await inChromium(async (tab, report) => {
  async function expectNotes(club, slot, expected) {
    await tab.press(club);
    await tab.press(slot);

    // The next juggler gets their buttons once the move has played out.
    await tab.settle();
    await tab.waitFor(".choices button");
    const heard = await tab.run(takeNotes);
    if (heard !== expected) report(`${slot} sounded "${heard}", and not "${expected}"`);
  }

  await tab.openBout("friend-7");
  await tab.run(listen);
  await tab.press("Sound");
  await expectNotes("Throw pink", "Throw a 9 to Teal’s left hand", "659.25");
  await expectNotes("Throw blue", "Throw an 8 to Teal’s left hand", "587.33");

  // Teal then drops white.
  await expectNotes("Throw orange", "Throw a 4 to Gold’s right hand", "329.63 146.83 138.59 130.81 98.00");

  await tab.press("Sound");
  await expectNotes("Throw green", "Throw a 5 to Gold’s left hand", "");
});

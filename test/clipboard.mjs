#!/usr/bin/env node
// If the browser refuses the clipboard, Copy link shows the whole link, and leaves it there.
import { setTimeout as sleep } from "node:timers/promises";
import { sampleBout } from "./support/bouts.mjs";
import { inChromium } from "./support/chromium.mjs";

const code = sampleBout("one_in_the_air");

function refuseClipboard() {
  navigator.clipboard.writeText = () => Promise.reject(new DOMException("Refused", "NotAllowedError"));
}

await inChromium(async (tab, report) => {
  async function expectLink(when) {
    const lines = await tab.run(() => document.body.innerText.split("\n"));
    const expected = `This browser wouldn’t copy the link: ${tab.origin}/?bout=${code}`;
    if (!lines.includes(expected)) report(`the link isn't shown ${when}`);
  }

  await tab.openBout(code);
  await tab.run(refuseClipboard);
  await tab.press("Copy link");
  await tab.settle();
  await expectLink("at once");
  await sleep(10_000);
  await expectLink("ten seconds later");
});

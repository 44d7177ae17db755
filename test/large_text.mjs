#!/usr/bin/env node
// With a large font size in the browser, no screen scrolls sideways, and no text gets smaller.
import { deepEqual } from "node:assert/strict";
import { withTab } from "./support/chromium.mjs";
import { crowdedWindows, findFaults } from "./support/garden.mjs";

const phones = [{ width: 375, height: 667, fontSize: 24 }, { width: 320, height: 568, fontSize: 20 }];

// Runs in the page.
function scrollsSideways() {
  return [...document.querySelectorAll("html, dialog")].some(it => it.scrollWidth > it.clientWidth);
}

async function checkPhones(tab) {
  for (const phone of phones) {
    await tab.setWindow(phone);
    for (const [hasRival, second, seconds, headline] of [
      [false, "Ada", 1, "So close. Elsa is charmed, but Ada isn't."],
      [true, "Lola", 5.5, "“I can name every star. I'd kill for a cup of tea.”"],
    ]) {
      await tab.open(`?party=tea&seed=1&rival=${hasRival}`);
      await tab.click("Elsa");
      await tab.click(second);
      await tab.wait(seconds);
      deepEqual(await tab.texts(".headline"), [headline]);
      deepEqual(await tab.run(findFaults, []), []);
    }

    await tab.open("");
    deepEqual(await tab.run(scrollsSideways), false);
    await tab.openReview();
    deepEqual(await tab.run(scrollsSideways), false);
  }
}

// Runs in the page. Returns the size of each text, including the names and words in the drawings.
function textSizes() {
  return [...document.querySelectorAll("body *")]
    .filter(element => [...element.childNodes].some(node => node instanceof Text && node.data.trim()))
    .map(element => [element.classList[0] ?? element.localName, parseFloat(getComputedStyle(element).fontSize)]);
}

async function checkEveryScreen(tab) {
  const faults = new Map();
  const checkScreen = async (screen, isTried) => {
    for (const fontSize of [17, 24]) {
      for (const size of (await crowdedWindows(tab, fontSize)).filter(isTried)) {
        const report = fault => faults.set(screen + fault, `${screen}, ${JSON.stringify(size)}: ${fault}`);
        await tab.setWindow({ ...size, fontSize: 16 });
        const usual = await tab.run(textSizes);
        await tab.setWindow(size);
        if (await tab.run(scrollsSideways)) report("it scrolls sideways");
        for (const [at, [name, pixels]] of (await tab.run(textSizes)).entries()) {
          if (pixels < usual[at][1] - 0.01) report(`${name} is smaller than usual`);
        }
      }
    }
  };

  // The other screens scroll, so one height will do for them.
  const isOfOneHeight = size => size.height === 650;
  await tab.open("?party=tea&seed=1&rival=true");
  await tab.click("Elsa");
  await checkScreen("the garden", () => true);
  await tab.click("Help and settings");
  await checkScreen("the help", isOfOneHeight);
  await tab.click("Back to the party");
  await tab.click("Lola");
  await tab.finishContest();
  await tab.click("Hear from Aunt Tilly");
  await checkScreen("the review", isOfOneHeight);
  await tab.click("All parties");
  await checkScreen("the first screen", isOfOneHeight);
  deepEqual([...faults.values()], []);
}

await withTab(checkPhones);
await withTab(checkEveryScreen);

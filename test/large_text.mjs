#!/usr/bin/env node
// With a large font size in the browser, the garden still fits, and no screen scrolls sideways.
import { deepEqual } from "node:assert/strict";
import { withTab } from "./support/chromium.mjs";
import { findFaults } from "./support/garden.mjs";

const phones = [{ width: 375, height: 667, fontSize: 24 }, { width: 320, height: 568, fontSize: 20 }];

// Runs in the page.
function scrollsSideways() {
  return [...document.querySelectorAll("html, dialog")].some(it => it.scrollWidth > it.clientWidth);
}

async function checkPhones(tab) {
  for (const phone of phones) {
    await tab.setWindow(phone);
    for (const [hasRival, second, seconds, headline] of [
      [false, "Ada", 1, "So close. Elsa is charmed, but Ada isn't."],
      [true, "Lola", 5.5, "“I can name every star. I'd kill for a cup of tea.”"],
    ]) {
      await tab.open(`?party=tea&seed=1&rival=${hasRival}`);
      await tab.click("Elsa");
      await tab.click(second);
      await tab.wait(seconds);
      deepEqual(await tab.texts(".headline"), [headline]);
      deepEqual(await tab.run(findFaults, []), []);
    }

    await tab.open("");
    deepEqual(await tab.run(scrollsSideways), false);
    await tab.openReview();
    deepEqual(await tab.run(scrollsSideways), false);
  }
}

await withTab(checkPhones);

#!/usr/bin/env node
// With the system's forced colors, the marks that have no words still stand out, where they were.
import { deepEqual, ok } from "node:assert/strict";
import { withTab } from "./support/chromium.mjs";

// The least contrast that WCAG allows for a drawing.
const enough = 3;

// Returns the box of each match, and how far it stands out from what's behind it. That's the
// contrast that a fifth of its box reaches, between pictures of the page with it and without.
async function measure(tab, selector) {
  const show = visibility => tab.run((selector, visibility) => {
    for (const mark of document.querySelectorAll(selector)) mark.style.visibility = visibility;
  }, selector, visibility);

  await show("hidden");
  const without = await tab.screenshot();
  await show("");
  return tab.run(async (selector, pictures) => {
    const pens = await Promise.all(pictures.map(async picture => {
      const image = Object.assign(new Image(), { src: `data:image/png;base64,${picture}` });
      await image.decode();
      const pen = new OffscreenCanvas(image.width, image.height).getContext("2d", { willReadFrequently: true });
      pen.drawImage(image, 0, 0);
      return pen;
    }));

    const linear = byte => byte <= 10 ? byte / 3294.6 : ((byte / 255 + 0.055) / 1.055) ** 2.4;
    const light = (bytes, at) => 0.05 + 0.2126 * linear(bytes[at]) + 0.7152 * linear(bytes[at + 1]) + 0.0722 * linear(bytes[at + 2]);
    return [...document.querySelectorAll(selector)].map(mark => {
      const { x, y, width, height } = mark.getBoundingClientRect();
      const [a, b] = pens.map(pen => pen.getImageData(x, y, Math.ceil(width), Math.ceil(height)).data);
      const ratios = Array.from({ length: a.length / 4 }, (_, at) => light(a, at * 4) / light(b, at * 4))
        .map(ratio => Math.max(ratio, 1 / ratio))
        .sort((a, b) => b - a);

      return { x, y, width, height, contrast: ratios[Math.floor(ratios.length / 5)] };
    });
  }, selector, [without, await tab.screenshot()]);
}

// The first and last turns under each match that stands out, in a row of seven turns.
async function turnsMarked(tab, row, selector) {
  const { x, width } = await tab.run(row => document.querySelector(row).getBoundingClientRect().toJSON(), row);
  const turn = at => Math.ceil((at - x) / width * 7);
  return (await measure(tab, `${row} ${selector}`))
    .filter(mark => mark.contrast >= enough)
    .map(mark => [...new Set([turn(mark.x + 1), turn(mark.x + mark.width - 1)])].join(" to "));
}

async function checkWhatWasKnowable(tab) {
  await tab.setWindow({ width: 800, height: 2600 });
  await tab.openReview();
  for (const scheme of ["dark", "light"]) {
    await tab.forceColors(scheme);
    for (let chosen = 1; chosen <= 7; chosen++) {
      await tab.run(id => document.getElementById(id).click(), `turn-${chosen}`);
      deepEqual(await turnsMarked(tab, ".scarf", ".bobble"), ["2", "3", "4", "5", "6", "7"]);
    }

    ok((await measure(tab, ".legend .bobble"))[0].contrast >= enough);
    for (const [row, couple, dots, band, heart] of [
      [1, "Elsa and Quinn", ["1", "2", "3"], "2 to 4", "4"],
      [4, "Parisa and Femi", [], "6 to 7", "7"],
    ]) {
      const lane = `.couple:nth-child(${row}) .lane`;
      deepEqual(await tab.texts(`.couple:nth-child(${row}) h3`), [couple]);
      deepEqual(await turnsMarked(tab, lane, ".dot"), dots);
      deepEqual(await turnsMarked(tab, lane, ".band"), [band]);
      deepEqual(await turnsMarked(tab, lane, ".heart svg"), [heart]);
    }
  }
}

// Runs in the page. Returns a selector for each kind of element that's only a patch of color.
function findPatches() {
  const isPatch = element => element instanceof HTMLElement && element.matches(":empty:not(input)")
    && element.offsetWidth > 0 && getComputedStyle(element).backgroundColor !== "rgba(0, 0, 0, 0)";

  return [...new Set([...document.querySelectorAll("body *")].filter(isPatch).map(it => `.${it.classList[0]}`))];
}

// Any such patch is in the same place as in ordinary colors, and stands out enough or as it did.
async function checkEveryPatch(tab) {
  const [found, faults] = [new Set(), new Set()];
  const checkScreen = async () => {
    for (const selector of await tab.run(findPatches)) {
      found.add(selector);
      const ordinary = await measure(tab, selector);
      ok(ordinary.every(patch => patch.contrast > 1), `${selector} is out of the picture`);
      for (const scheme of ["dark", "light"]) {
        await tab.forceColors(scheme);
        for (const [at, patch] of (await measure(tab, selector)).entries()) {
          const hasMoved = ["x", "y", "width", "height"].some(side => Math.abs(patch[side] - ordinary[at][side]) > 3);
          if (hasMoved) faults.add(`${selector} moves in ${scheme} colors`);
          if (patch.contrast < Math.min(enough, ordinary[at].contrast)) faults.add(`${selector} fades in ${scheme} colors`);
        }
      }

      await tab.forceColors();
    }
  };

  await tab.setWindow({ width: 800, height: 2600 });
  await tab.open("?party=tea&seed=1&rival=true");
  await tab.click("Elsa");
  await tab.click("Lola");
  await checkScreen();
  await tab.finishContest();
  for (const label of ["Hear from Aunt Tilly", "All parties"]) {
    await tab.click(label);
    await checkScreen();
  }

  deepEqual([...faults], []);
  ok([".time-left", ".bobble", ".dot", ".band"].every(selector => found.has(selector)));
}

await withTab(checkEveryPatch);
await withTab(checkWhatWasKnowable);

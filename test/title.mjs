#!/usr/bin/env node
// The top bar shows the party's name only where there's room, but a screen reader always has it.
import { deepEqual } from "node:assert/strict";
import { withTab } from "./support/chromium.mjs";

// Runs in the page.
function isTitleShown() {
  const title = document.querySelector("h1"), { x, y, width, height } = title.getBoundingClientRect();
  return document.elementFromPoint(x + width / 2, y + height / 2) === title;
}

await withTab(async tab => {
  await tab.open("?party=tea&seed=1");
  for (const [width, height, fontSize, isShown] of [
    [641, 650, 16, true], [640, 650, 16, false],
    [1280, 481, 16, true], [1280, 480, 16, false],
    [1153, 800, 24, true], [1152, 800, 24, false],
  ]) {
    await tab.setWindow({ width, height, fontSize });
    const { nodes } = await tab.send("Accessibility.getFullAXTree");
    const headings = nodes.filter(node => node.role?.value === "heading").map(node => node.name.value);
    deepEqual(
      { width, height, isShown: await tab.run(isTitleShown), headings },
      { width, height, isShown, headings: ["Afternoon tea"] },
    );
  }
});

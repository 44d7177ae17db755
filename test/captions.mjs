#!/usr/bin/env node
// Every caption is whole, and hides nothing, in each window that README.md names.
import { deepEqual } from "node:assert/strict";
import { withTab } from "./support/chromium.mjs";
import { checkGardens, collectCaptions, windowsFrom } from "./support/garden.mjs";

const smallest = [
  { width: 320, height: 454 }, { width: 412, height: 430 },
  { width: 568, height: 320 }, { width: 640, height: 280 },
];

await withTab(async tab => {
  const captions = await collectCaptions(tab);
  deepEqual(await checkGardens(tab, captions, await windowsFrom(tab, smallest)), []);
});

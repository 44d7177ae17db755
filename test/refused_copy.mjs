#!/usr/bin/env node
// If the browser won't copy a friend's link, the page gives it in full. A page test can't refuse.
import { ok } from "node:assert/strict";
import { withTab } from "./support/chromium.mjs";

await withTab(async tab => {
  await tab.openReview();
  await tab.run(() => {
    navigator.clipboard.writeText = () => Promise.reject(new DOMException("", "NotAllowedError"));
  });

  await tab.click("Invite a friend");
  const words = await tab.texts("body *");
  ok(words.includes(`This browser wouldn't copy the link: ${tab.origin}/?party=tea&seed=1`));
});

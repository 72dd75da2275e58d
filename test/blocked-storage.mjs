#!/usr/bin/env node
// Plays in a browser that allows the page no storage. A test tab's can only be full.
import assert from "node:assert/strict";
import { withTab } from "./support/chromium.mjs";

const blockStorage = `for (const name of ["localStorage", "sessionStorage", "indexedDB"]) {
  Object.defineProperty(window, name, { get() { throw new DOMException("", "SecurityError"); } });
}`;

await withTab(async (tab) => {
  await tab.send("Page.addScriptToEvaluateOnNewDocument", { source: blockStorage });
  await tab.visit();
  for (const key of ["ArrowDown", "ArrowLeft", "z", "ArrowDown", "ArrowDown", "ArrowRight"]) {
    await tab.press(key);
  }
  await tab.until("document.querySelector('.ending h3') !== null");
  assert.equal(await tab.text(".ending p"), "1 move, and it can't be done in fewer.");

  await tab.visit();
  assert.deepEqual([await tab.text("h2"), await tab.text("#moves")], ["First Drop", "0"]);
});

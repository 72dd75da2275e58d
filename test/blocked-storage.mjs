#!/usr/bin/env node
// Plays in a browser that allows the page no storage. A test tab's can only be full.
import assert from "node:assert/strict";
import { withTab } from "./support/chromium.mjs";

const blockStorage = `for (const name of ["localStorage", "sessionStorage", "indexedDB"]) {
  Object.defineProperty(window, name, { get() { throw new DOMException("", "SecurityError"); } });
}`;

await withTab(async (tab) => {
  await tab.runAtEachLoad(blockStorage);
  await tab.visit();
  for (const key of ["ArrowDown", "ArrowLeft", "z", "ArrowDown", "ArrowDown", "ArrowRight"]) {
    await tab.press(key);
  }
  await tab.waitFor(".ending h3");
  assert.equal(await tab.text(".ending p"), "1 move, and it can't be done in fewer.");

  for (const key of ["r", "h", "ArrowRight"]) await tab.press(key);
  await tab.waitFor(".ending h3");
  assert.equal(await tab.text(".ending p"), "1 move, with a hint. Win without one for three stars.");

  await tab.visit();
  assert.deepEqual([await tab.text("h2"), await tab.text("#moves")], ["First Drop", "0"]);

  // Making, sharing and playing go on too, even if the clipboard is refused as well.
  await tab.visitSky("Sent", "..5../...../...../_H1H_");
  await tab.read("navigator.clipboard.writeText = () => Promise.reject(new DOMException())");
  for (const name of ["Made sky", "Edit", "Take a layer away", "Copy link"]) await tab.click(name);
  await tab.until("document.querySelector('.shared p').textContent === 'Copy the link from here.'");
  const [, link] = (await tab.read("document.querySelector('textarea').value")).split("#");
  assert.deepEqual(JSON.parse(Buffer.from(link, "base64url")), {
    name: "Sent",
    chart: "..5..\n.....\n_H1H_",
  });
  await tab.click("Play");
  assert.deepEqual([await tab.text("h2"), await tab.text("#par")], ["Sent", "3"]);
});

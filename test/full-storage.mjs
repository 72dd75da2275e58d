#!/usr/bin/env node
// Fills the browser's real storage, which still takes a shorter text. A test tab's takes none.
import assert from "node:assert/strict";
import { withTab } from "./support/chromium.mjs";

const fillStorage = `for (let filler = "", more = 1 << 23; more > 0; ) {
  try {
    localStorage.setItem("filler", filler + "x".repeat(more));
    filler = localStorage.getItem("filler");
  } catch {
    more >>= 1;
  }
}`;

const skies = {
  One: "..5../...../...../_H1H_",
  Two: "..5../...../_H1H_",
  Three: "..3../...../__1__",
};

const savedNames = (tab) =>
  tab.read(`JSON.parse(localStorage.getItem("skies")).map((it) => it.design.name)`);

await withTab(async (tab, openTab) => {
  await tab.visitSky("One", skies.One);
  await tab.read(fillStorage);
  for (const name of ["Two", "Three"]) await tab.followLink(name, skies[name]);
  assert.deepEqual(await savedNames(tab), ["One"]);

  // The two that are waiting wouldn't fit in One's place, but its removal is saved all the same.
  await tab.click("Made sky");
  await tab.clickMatch("#yours li:last-child > button:last-of-type");
  await tab.waitFor(".confirm");
  await tab.click("Remove");
  assert.deepEqual(await savedNames(tab), []);

  // So it can't come later, and undo another tab's opening of that sky.
  await tab.read(`localStorage.removeItem("filler")`);
  const other = await openTab();
  await other.visitSky("One", skies.One);
  await tab.send("Page.bringToFront");
  await tab.until(`document.querySelectorAll("#yours li").length === 3`);
  await tab.followLink("Two", skies.Two);
  assert.deepEqual(await savedNames(tab), ["Two", "One", "Three"]);
});

#!/usr/bin/env node
// Opens the page in a browser that has no WebAssembly, and in one that has.
import assert from "node:assert/strict";
import { setTimeout as sleep } from "node:timers/promises";
import { withTab } from "./support/chromium.mjs";

const sentence =
  "Rain That Never Lands needs WebAssembly, which this browser has turned off or doesn't have.";
const one = "..5../...../...../_H1H_";

// Whether every line of the page's text is in the window.
const isAllInSight = `{
  const range = new Range();
  range.selectNodeContents(document.body);
  [...range.getClientRects()].every((it) =>
    it.left >= 0 && it.top >= 0 && it.right <= innerWidth && it.bottom <= innerHeight);
}`;

// This starts before the page's own HTML has been read.
const watchForSentence = `new MutationObserver(() => {
  window.wasTold ||= document.body?.textContent.includes("WebAssembly");
}).observe(document, { subtree: true, childList: true, characterData: true });`;

const allSaved = "[{ ...localStorage }, { ...sessionStorage }]";

await withTab(async (tab) => {
  async function expectToBeTold(address) {
    await tab.send("Page.navigate", { url: "about:blank" });
    await tab.until("location.href === 'about:blank'");
    await tab.send("Page.navigate", { url: address });
    await tab.until("location.href !== 'about:blank' && document.readyState === 'complete'");

    // Whatever the page's script was going to do, it has had time to.
    await sleep(1500);
    assert.equal(await tab.read("document.body.innerText.trim()"), sentence);
    assert.ok(await tab.read(isAllInSight));
    assert.equal(await tab.read("location.href"), address);
  }

  const phone = { width: 320, height: 568, deviceScaleFactor: 1, mobile: false };
  await tab.send("Emulation.setDeviceMetricsOverride", phone);
  await expectToBeTold(tab.linkTo("One", one));
  assert.deepEqual(await tab.read(allSaved), [{}, {}]);
}, ["--js-flags=--jitless"]);

await withTab(async (tab) => {
  await tab.send("Page.addScriptToEvaluateOnNewDocument", { source: watchForSentence });
  await tab.visitSky("One", one);
  assert.deepEqual([await tab.text("h2"), await tab.read("window.wasTold")], ["One", false]);
});

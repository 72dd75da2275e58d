#!/usr/bin/env node
// Opens the page in a browser that has no WebAssembly, and in one that has.
import assert from "node:assert/strict";
import { setTimeout as sleep } from "node:timers/promises";
import { withTab } from "./support/chromium.mjs";

const sentence =
  "Rain That Never Lands needs WebAssembly, which this browser has turned off or doesn't have.";
const one = "..5../...../...../_H1H_";

// Whether every line of the page's text is in the window.
const isAllInSight = `{
  const range = new Range();
  range.selectNodeContents(document.body);
  [...range.getClientRects()].every((it) =>
    it.left >= 0 && it.top >= 0 && it.right <= innerWidth && it.bottom <= innerHeight);
}`;

// This starts before the page's own HTML has been read.
const watchForSentence = `new MutationObserver(() => {
  window.wasTold ||= document.body?.textContent.includes("WebAssembly");
}).observe(document, { subtree: true, childList: true, characterData: true });`;

const allSaved = "[{ ...localStorage }, { ...sessionStorage }]";

await withTab(async (tab) => {
  async function expectToBeTold(address) {
    await tab.leave();
    await tab.send("Page.navigate", { url: address });
    await tab.until("location.href !== 'about:blank' && document.readyState === 'complete'");

    // Whatever the page's script was going to do, it has had time to.
    await sleep(1500);
    assert.equal(await tab.read("document.body.innerText.trim()"), sentence);
    assert.ok(await tab.read(isAllInSight));
    assert.equal(await tab.read("location.href"), address);

    // The words are light and the page is dark, or the other way round.
    const greens = (await tab.pictures("body > p"))[0].flat().map(([, green]) => green);
    assert.ok(Math.max(...greens) - Math.min(...greens) > 160);
  }

  await tab.resize(320, 568);
  await expectToBeTold(tab.linkTo("One", one));
  assert.deepEqual(await tab.read(allSaved), [{}, {}]);

  // It's the same however someone arrives, and whatever they've saved before.
  const saved = { scores: `{"best":{"Virga":3}}`, skies: "[]", game: "unreadable" };
  await tab.read(`void Object.assign(localStorage, ${JSON.stringify(saved)})`);
  for (const address of [tab.url, `${tab.url}#not-a-sky`, tab.linkTo("One", one)]) {
    await expectToBeTold(address);
    assert.deepEqual(await tab.read(allSaved), [saved, {}]);
  }
}, ["--js-flags=--jitless"]);

await withTab(async (tab) => {
  await tab.runAtEachLoad(watchForSentence);
  await tab.visitSky("One", one);
  assert.deepEqual([await tab.text("h2"), await tab.read("window.wasTold")], ["One", false]);
});

#!/usr/bin/env node
// Times verdicts, links and hints in the built page, on the skies that take the most work.
import assert from "node:assert/strict";
import { chartOf, withTab } from "./support/chromium.mjs";

// A random search found the first three, which have just under 20,000 positions.
const latestWin = ".....9/....o1/...~../..~.~./~.~.5./231111";
const hopeless = "54..../....~./o~.9.1/....~./....../113111";
const longestHint = ".....~/3.~5../.~~14./....../...~9./HH_1H3";
const verdicts = [
  [latestWin, "Par 10."],
  [hopeless, "It can't be won."],
  [longestHint, "Par 3."],
  ["999.../..o.../.o..~./...o../~...../3_3_33", "It's too big to check."],
  ["999.../~.o.../~o..~./~..o../.~..../1_____", "It's too big to check."],
];

async function timed(what, steps) {
  const began = performance.now();
  await steps();
  const took = Math.round(performance.now() - began);
  console.log(`${took} ms for ${what}`);
  assert.ok(took < 2000, `${took} ms for ${what}`);
}

await withTab(async (tab) => {
  // Chromium paints in software here, and that isn't what's being timed.
  await tab.emulateMedia({ "prefers-reduced-motion": "reduce" });

  await tab.visit();
  for (const [rows, verdict] of verdicts) {
    const draft = JSON.stringify({ name: "", chart: chartOf(rows) });
    await tab.read(`localStorage.setItem("draft", ${JSON.stringify(draft)})`);
    await tab.visit();
    await tab.click("Sky 1 of 18");
    await timed(`the verdict on ${rows}`, () => tab.click("Make a sky"));
    assert.equal(await tab.text("#verdict"), verdict);
  }

  // The kept game is checked as well as the link, so the slowest sky is kept each time.
  for (const [rows, verdict] of verdicts) {
    await tab.visitSky("Kept", latestWin);
    await timed(`a link to ${rows}`, () => tab.visitSky("Sent", rows));
    assert.equal(await tab.text("h2"), verdict.startsWith("Par") ? "Sent" : "Kept");
  }

  for (const [rows, moves] of [[latestWin, 0], [latestWin, 5], [longestHint, 1], [longestHint, 2]]) {
    await tab.visitSky("Sent", rows);
    await tab.click("Restart");
    for (let i = 0; i < moves; i++) await tab.click("Slide layer 5 left");
    await timed(`a hint after ${await tab.text("#moves")} moves on ${rows}`, () => tab.click("Hint"));
    assert.match(await tab.text("#hint"), /You can win in|Undo/);
  }
});

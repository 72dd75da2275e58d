#!/usr/bin/env node
// Presses keys as other keyboard layouts send them. A test tab has only the American one.
import assert from "node:assert/strict";
import { withTab } from "./support/chromium.mjs";

await withTab(async (tab) => {
  async function expectMoves(count, ...press) {
    await tab.press(...press);
    assert.equal(await tab.text("#moves"), `${count}`, `Moves after ${JSON.stringify(press)}`);
  }

  await tab.visit();
  await expectMoves(0, "ArrowDown");
  await expectMoves(1, "ArrowLeft");
  await expectMoves(2, "ArrowRight");

  // Russian, and then German, which swaps Y and Z.
  await expectMoves(1, "я", "KeyZ");
  await expectMoves(1, "y", "KeyZ");
  await expectMoves(0, "z", "KeyY");

  // The other keys, in Russian.
  await expectMoves(0, "р", "KeyH");
  assert.match(await tab.text("#hint"), /^Slide layer 3 right/);
  await expectMoves(1, "ArrowLeft");
  await expectMoves(0, "я", "KeyZ", { ctrl: true });
  await expectMoves(1, "ArrowLeft");
  await expectMoves(2, "ArrowRight");
  await expectMoves(0, "к", "KeyR");
});

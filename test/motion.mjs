#!/usr/bin/env node
// Counts the canvas's paintings and the page's animations, which a test tab can't see.
import assert from "node:assert/strict";
import { setTimeout as sleep } from "node:timers/promises";
import { withTab } from "./support/chromium.mjs";

const shift = 8;

// Every painting fills the sky, so `fills` grows with each one.
const countFills = `{
  window.fills = 0;
  const { fillRect } = CanvasRenderingContext2D.prototype;
  CanvasRenderingContext2D.prototype.fillRect = function (...box) {
    window.fills++;
    fillRect.apply(this, box);
  };
}`;

const endlessAnimations = `document.getAnimations()
  .filter((animation) => animation.effect.getTiming().iterations === Infinity).length`;

// This is what a page finds after its canvas has been dropped to save memory.
const loseCanvas = `{
  const canvas = document.querySelector("#scenery");
  canvas.getContext("2d").reset();
  canvas.dispatchEvent(new Event("contextrestored"));
}`;

await withTab(async (tab) => {
  const picture = () => tab.read("document.querySelector('#scenery').toDataURL()");

  // A change of size wipes the canvas, so nothing of an earlier painting is left in this one.
  async function freshPicture() {
    const [width, height, ratio] = await tab.read("[innerWidth, innerHeight, devicePixelRatio]");
    for (const across of [width + 20, width]) {
      await tab.resize(across, height, ratio);
      await tab.until(`innerWidth === ${across}`);
      await tab.frames(3);
    }
    return picture();
  }

  async function pointer(type, across) {
    const { x, y } = await tab.read("document.querySelector('#air').getBoundingClientRect().toJSON()");
    const at = { x: x + 100 + across, y: y + 20 };
    await tab.send("Input.dispatchMouseEvent", { type, ...at, button: "left", clickCount: 1 });
  }

  async function isPaintedDuring(wait) {
    const before = await tab.read("fills");
    await wait();
    return (await tab.read("fills")) > before;
  }

  // Waits until a second or more has gone by with no painting.
  async function comeToRest(after) {
    const quietSpell = () => Promise.all([sleep(1200), tab.frames(10)]);
    for (let tries = 0; await isPaintedDuring(quietSpell); tries++) {
      assert.ok(tries < 15, `the canvas is still being painted after ${after}`);
    }
  }

  await tab.runAtEachLoad(countFills);
  await tab.emulateMedia({ "prefers-reduced-motion": "reduce" });
  await tab.resize(800, 600);
  await tab.visit();
  await tab.press("h", "KeyH");
  await tab.until(`getComputedStyle(document.querySelector(".hinted svg")).backgroundColor
    === "rgb(255, 216, 77)"`);
  assert.equal(await tab.read("document.querySelector('.hinted').ariaLabel"), "Slide layer 3 right");
  assert.equal(await tab.read(endlessAnimations), 0, "the hinted arrow pulses");
  assert.ok(!(await isPaintedDuring(() => sleep(5000))), "a still picture was painted");

  await tab.resize(700, 560);
  await tab.until("document.querySelector('#scenery').width === 700");
  await comeToRest("a resize");

  const dry = await picture();
  await tab.clickMatch(".hinted");
  assert.ok(await isPaintedDuring(() => tab.frames(5)), "the rain wasn't painted");
  await tab.waitFor(".ending h3");
  await comeToRest("a win");
  assert.notEqual(await picture(), dry);

  // Whatever changes the picture, all motion ends, and on just what a fresh painting would show.
  const changes = {
    "Undo": () => tab.press("z", "KeyZ"),
    "a move": () => tab.clickMatch(".arrow.left"),
    "Restart": () => tab.press("r", "KeyR"),
    "a drag that's held": async () => {
      await pointer("mousePressed", 0);
      await pointer("mouseMoved", 50);
    },
    "a drag that's canceled": async () => {
      await tab.press("Escape");
      await pointer("mouseReleased", 50);
    },
    "a forecast by the keyboard": async () => {
      await tab.press("ArrowDown");
      await tab.send("Input.dispatchKeyEvent", { type: "keyDown", key: "ArrowLeft", modifiers: shift });
    },
    "the end of that forecast": () =>
      tab.send("Input.dispatchKeyEvent", { type: "keyUp", key: "ArrowLeft", modifiers: shift }),
    "another sky": async () => {
      await tab.clickMatch("#skies");
      await tab.clickMatch(".tile.evening");
    },
    "larger text": () => tab.read("document.documentElement.style.fontSize = '20px'"),
    "a sharper screen": () => tab.resize(700, 560, 1.5),
    "the browser's loss of the canvas": () => tab.read(loseCanvas),
  };
  for (const [name, change] of Object.entries(changes)) {
    const before = await picture();
    await change();
    await comeToRest(name);
    assert.equal(await tab.read(endlessAnimations), 0, `something keeps moving after ${name}`);
    const after = await picture();
    assert.ok(after === (await freshPicture()), `the picture is stale after ${name}`);
    assert.ok(after !== before || name.includes("loss"), `nothing came of ${name}`);
  }

  // Without reduced motion, the clouds bob and the arrow pulses.
  await tab.press("h", "KeyH");
  await tab.emulateMedia({ "prefers-reduced-motion": "no-preference" });
  await tab.until(`${endlessAnimations} === 1`);
  for (let i = 0; i < 5; i++) assert.ok(await isPaintedDuring(() => tab.frames(2)));
});

#!/usr/bin/env node
// Reads the maker back from pictures of the screen, with forced colors. A test tab has none.
import assert from "node:assert/strict";
import { withTab } from "./support/chromium.mjs";

function luminance(color) {
  const [red, green, blue] = color.map((it) => ((it / 255 + 0.055) / 1.055) ** 2.4);
  return 0.2126 * red + 0.7152 * green + 0.0722 * blue;
}

// WCAG asks for three to one between a control and what's next to it.
function standsOut(one, other) {
  const [dark, light] = [luminance(one), luminance(other)].sort((a, b) => a - b);
  return (light + 0.05) / (dark + 0.05) >= 3;
}

// Whether the middle of each side has a line along it.
function hasEdges(picture) {
  const across = picture[picture.length >> 1];
  const down = picture.map((row) => row[row.length >> 1]);
  return [across, down, across.toReversed(), down.toReversed()].every((line) =>
    line.slice(0, 4).some((color) => line.slice(0, 4).some((other) => standsOut(color, other))),
  );
}

// How many pixels have clearly changed, as the width of a ring that would have as many.
function ringBetween(before, after) {
  const changed = before.flatMap((row, y) => row.filter((it, x) => standsOut(it, after[y][x])));
  return changed.length / (2 * (before.length + before[0].length));
}

await withTab(async (tab) => {
  const focus = (selector) => tab.read(`document.querySelector("${selector}").focus()`);
  const click = (selector) => tab.read(`document.querySelector("${selector}").click()`);
  const focusName = () => focus("[aria-label='Name']");

  async function setColors(forced, theme) {
    await tab.send("Emulation.setEmulatedMedia", {
      features: [
        { name: "forced-colors", value: forced },
        { name: "prefers-color-scheme", value: theme },
        { name: "prefers-reduced-motion", value: "reduce" },
      ],
    });
    await tab.frames(2);
  }

  async function openBlankMaker() {
    await tab.read(`localStorage.removeItem("draft")`);
    await tab.visit();
    for (const name of ["Sky 1 of 18", "Make a sky"]) await tab.click(name);

    // The focus shows only once a key has been pressed.
    await tab.press("ArrowUp");
    await focusName();
  }

  const screen = { width: 800, height: 720, deviceScaleFactor: 1, mobile: false };
  await tab.send("Emulation.setDeviceMetricsOverride", screen);
  await tab.visit();
  for (const theme of ["light", "dark"]) {
    await setColors("active", theme);
    await openBlankMaker();
    const places = await tab.pictures("#draft button, .piece", 1);
    assert.equal(places.filter(hasEdges).length, 15 + 5 + 18, `places seen in the ${theme} theme`);

    const cloud = "[aria-label='cloud of 3']";
    const [emptyCell] = await tab.pictures("#cell-0-0");
    const [unchosen] = await tab.pictures(cloud, 3);
    for (const selector of [cloud, "#cell-0-0"]) await click(selector);
    await focusName();
    assert.ok(ringBetween(emptyCell, (await tab.pictures("#cell-0-0"))[0]) > 3, "the cloud shows");
    assert.ok(ringBetween(unchosen, (await tab.pictures(cloud, 3))[0]) > 2, "it's seen to be chosen");
  }
});

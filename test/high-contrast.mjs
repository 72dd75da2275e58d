#!/usr/bin/env node
// Reads the maker and the help back from pictures of the screen, with forced colors. A test tab has none.
import assert from "node:assert/strict";
import { withTab } from "./support/chromium.mjs";

function luminance(color) {
  const [red, green, blue] = color.map((it) => ((it / 255 + 0.055) / 1.055) ** 2.4);
  return 0.2126 * red + 0.7152 * green + 0.0722 * blue;
}

// WCAG asks for three to one between a control and what's next to it.
function standsOut(one, other) {
  const [dark, light] = [luminance(one), luminance(other)].sort((a, b) => a - b);
  return (light + 0.05) / (dark + 0.05) >= 3;
}

// Whether the middle of each side has a line along it.
function hasEdges(picture) {
  const across = picture[picture.length >> 1];
  const down = picture.map((row) => row[row.length >> 1]);
  return [across, down, across.toReversed(), down.toReversed()].every((line) =>
    line.slice(0, 4).some((color) => line.slice(0, 4).some((other) => standsOut(color, other))),
  );
}

// How many pixels have clearly changed, as the width of a ring that would have as many.
function ringBetween(before, after) {
  const changed = before.flatMap((row, y) => row.filter((it, x) => standsOut(it, after[y][x])));
  return changed.length / (2 * (before.length + before[0].length));
}

// The pictures in which more than the edge, of this width, isn't as it is in the other set.
function unlike(pictures, others, edge = 7) {
  const inside = (picture) => picture.slice(edge, -edge).flatMap((row) => row.slice(edge, -edge).flat());
  return [...pictures.keys()].filter((index) => {
    const [one, other] = [inside(pictures[index]), inside(others[index])];
    return one.some((it, at) => Math.abs(it - other[at]) > 16);
  });
}

await withTab(async (tab) => {
  const focusName = () => tab.focus("[aria-label='Name']");

  async function setColors(forced, theme) {
    await tab.emulateMedia({
      "forced-colors": forced,
      "prefers-color-scheme": theme,
      "prefers-reduced-motion": "reduce",
    });
    await tab.frames(2);
  }

  async function openBlankMaker() {
    await tab.read(`localStorage.removeItem("draft")`);
    await tab.visit();
    for (const name of ["Sky 1 of 18", "Make a sky"]) await tab.click(name);

    // The focus shows only once a key has been pressed.
    await tab.press("ArrowUp");
    await focusName();
  }

  // Each piece looks different when it's chosen, and again with the focus. So does each cell.
  async function expectChoiceAndFocusToShow() {
    const controls = ".easel :is(button, input)";
    const states = await tab.read(`[...document.querySelectorAll("${controls}")]
      .map((it) => [it.ariaLabel, it.checked ?? null])`);
    const atFirst = await tab.pictures(controls, 6);
    for (const [index, [name, wasChosen]] of states.entries()) {
      const control = `[aria-label='${name}']`;
      const look = async () => (await tab.pictures(control, 6))[0];
      let unfocused = atFirst[index];
      if (wasChosen !== null) {
        await tab.clickMatch(control);
        await focusName();
        unfocused = await look();
        assert.ok(wasChosen || ringBetween(atFirst[index], unfocused) > 2, `${name} is seen as chosen`);
      }
      await tab.focus(control);
      assert.ok(ringBetween(unfocused, await look()) > 0.5, `${name} is seen to have the focus`);
    }
  }

  await tab.resize(800, 720);
  await tab.visit();
  for (const theme of ["light", "dark"]) {
    await setColors("active", theme);
    await openBlankMaker();
    const places = await tab.pictures("#draft button, .piece", 1);
    assert.equal(places.filter(hasEdges).length, 15 + 5 + 18, `places seen in the ${theme} theme`);

    const cloud = "[aria-label='cloud of 3']";
    const [emptyCell] = await tab.pictures("#cell-0-0");
    const [unchosen] = await tab.pictures(cloud, 3);
    for (const selector of [cloud, "#cell-0-0"]) await tab.clickMatch(selector);
    await focusName();
    assert.ok(ringBetween(emptyCell, (await tab.pictures("#cell-0-0"))[0]) > 3, "the cloud shows");
    assert.ok(ringBetween(unchosen, (await tab.pictures(cloud, 3))[0]) > 2, "it's seen to be chosen");

    // A canvas keeps its own colors, so each has to keep what it's painted to be seen against.
    async function expectPicturesAsUsual(where) {
      await setColors("none", theme);
      const usual = await tab.pictures("dialog canvas");
      await setColors("active", theme);
      assert.deepEqual(unlike(await tab.pictures("dialog canvas"), usual), [], `${where}, ${theme}`);
    }

    await expectPicturesAsUsual("the maker");
    await expectChoiceAndFocusToShow();
    for (const name of ["Close", "How to play"]) await tab.click(name);
    await expectPicturesAsUsual("the help");
  }
});

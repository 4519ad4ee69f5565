#!/usr/bin/env node
// With forced colors, a pour and its two grids can be read.
import assert from "node:assert/strict";
import { test } from "node:test";
import { withBrowser } from "./support/chromium.mjs";
import { click, letPipsLand, openGame, pour } from "./support/game.mjs";
import { contrastsOf, forceColors, readGrid } from "./support/pixels.mjs";

for (const theme of ["dark", "light"]) {
  const play = (steps) => () => withBrowser(async (browser) => {
    await browser.start();
    await forceColors(browser, theme);
    await openGame(browser);
    await steps(browser);
  });

  test(`the pips and both counts can be read in the ${theme} theme`, play(async (browser) => {
    await click(browser, "Pour");
    await letPipsLand(browser, 2);
    const seen = await contrastsOf(browser, ".bead, .funnel text");
    assert.equal(seen.length, 19 + 4);
    assert.deepEqual(seen.filter((it) => it.contrast < 4.5), []);
  }));

  test(`each pairing matches its key in the ${theme} theme`, play(async (browser) => {
    await pour(browser, [3, 3, 3, 4, 4]);
    assert.deepEqual(await readGrid(browser, "Honey against Ruby"), { Honey: 21, Ruby: 12, Ties: 3 });
    assert.deepEqual(await readGrid(browser, "Honey against Sky"), { Honey: 12, Sky: 21, Ties: 3 });
  }));
}

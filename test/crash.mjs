#!/usr/bin/env node
// Kills the browser two seconds after a change, and opens the page again.
import assert from "node:assert/strict";
import { test } from "node:test";
import { withBrowser } from "./support/chromium.mjs";
import { crashAndReopen, expectBack } from "./support/crashes.mjs";
import { click, finishedSave, openGame, pour, storeSave, textOf } from "./support/game.mjs";

test("a browser that never had the game keeps seven dice", () => withBrowser(async (browser) => {
  await browser.start();
  await openGame(browser);
  for (const faces of [[3, 3, 3, 4, 4], [2, 2, 2, 5, 5], [3, 3, 3, 3, 4], [2, 3, 4, 4, 4], [2, 2, 4, 4, 4]]) {
    await pour(browser, faces);
    await click(browser, "Widen the circle");
  }

  const { headline, scorecard } = await crashAndReopen(browser);
  assert.equal(headline, "Pour a die that beats Lime and loses to Sky");
  assert.equal(scorecard, "5 0 7 –");
}));

test("an older save keeps its stronger circle, and then its new game", () => withBrowser(async (browser) => {
  await browser.start();
  await storeSave(browser, finishedSave);
  await browser.quit();
  await browser.start();
  await openGame(browser);
  for (const [name, faces] of Object.entries({
    Mint: [3, 3, 3, 3, 3],
    Jade: [0, 4, 4, 4, 4],
    Toffee: [0, 1, 5, 5, 5],
    Lilac: [2, 3, 3, 3, 3],
    Rose: [0, 3, 4, 4, 5],
    Cobalt: [2, 2, 2, 2, 6],
  })) {
    await click(browser, name);
    await click(browser, `Pour ${name} again`);
    await pour(browser, faces);
    await click(browser, "See the whole circle");
  }

  assert.equal((await crashAndReopen(browser)).scorecard, "16 0 12 81");
  assert.equal(await textOf(browser, ".strength"), " strength 81");

  await click(browser, "Play again with new rivals");
  await click(browser, "Give it up");
  const { headline, scorecard } = await crashAndReopen(browser);
  assert.equal(headline, "Pour a die that beats Ruby and loses to Sky");
  assert.equal(scorecard, "0 0 12 81");
}));

test("a new Ruby outlasts a crash, and then a save that's cut short", () => withBrowser(async (browser) => {
  await browser.start();
  await storeSave(browser, finishedSave);
  await browser.quit();
  await browser.start();
  await openGame(browser);
  await click(browser, "Ruby");
  await click(browser, "Pour Ruby again");
  await pour(browser, [1, 2, 2, 2, 7]);
  await click(browser, "See the whole circle");

  const game = await crashAndReopen(browser);
  assert.equal(game.headline, "12 dice, and none of them is the best");
  assert.equal(game.scorecard, "11 0 12 36");
  const save = await browser.run(() => localStorage.getItem("progress"));
  assert.deepEqual(JSON.parse(save).dealt_ruby, { faces: [2, 2, 2, 3, 6, 6] });

  await storeSave(browser, save.slice(0, -1));
  await openGame(browser);
  await expectBack(browser, game);
}));

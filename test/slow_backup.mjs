#!/usr/bin/env node
// What happens in the moment after a crash, before the page has read its backup.
import { test } from "node:test";
import { withBrowser } from "./support/chromium.mjs";
import { crash, expectBack, watchForNotice } from "./support/crashes.mjs";
import { click, finishedSave, openGame, pour, storeSave } from "./support/game.mjs";

// The page can't open its files until `releaseFiles` is called.
function holdFiles() {
  const released = new Promise((resolve) => window.releaseFiles = resolve);
  const open = indexedDB.open.bind(indexedDB);
  indexedDB.open = (...args) => {
    const request = open(...args);
    request.addEventListener("success", (event) => {
      event.stopImmediatePropagation();
      released.then(() => request.dispatchEvent(new Event("success")));
    }, { once: true });

    return request;
  };
}

async function openSlowly(browser) {
  await browser.prepare(watchForNotice);
  await browser.prepare(holdFiles);
  await openGame(browser);
}

test("an early press doesn't save over what's coming back", () => withBrowser(async (browser) => {
  await browser.start();
  await openGame(browser);
  await pour(browser, [3, 3, 3, 4, 4]);
  await click(browser, "Widen the circle");
  const before = await crash(browser);

  // On a slow machine, some texts may have reached the disk after all.
  await browser.visit("/icon.svg");
  await browser.run(() => localStorage.clear());
  await openSlowly(browser);
  for (const control of ["Hint", "New game", "Pour"]) await click(browser, control);
  await browser.run(() => releaseFiles());
  await expectBack(browser, before);
}));

test("a tab doesn't blame the one that put the game back", () => withBrowser(async (browser) => {
  await browser.start();
  await storeSave(browser, finishedSave);
  await browser.quit();
  await browser.start();
  await openGame(browser);
  await click(browser, "Play again with new rivals");
  await click(browser, "Give it up");
  const before = await crash(browser);

  const slow = browser.tab;
  await openSlowly(browser);
  await browser.openTab();
  await openGame(browser);
  await expectBack(browser, before);
  await click(browser, "Hint");

  browser.tab = slow;
  await browser.run(() => releaseFiles());
  await expectBack(browser, { ...before, scorecard: "0 1 12 32" });
}));

test("a tab whose files never open still follows the others", () => withBrowser(async (browser) => {
  await browser.start();
  const stuck = browser.tab;
  await openSlowly(browser);
  await browser.openTab();
  await openGame(browser);
  await pour(browser, [3, 3, 3, 4, 4]);

  browser.tab = stuck;
  await browser.until(() => document.querySelector("#seat-honey") !== null);
}));

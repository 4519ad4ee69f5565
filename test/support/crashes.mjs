// What the scripts that kill the browser share.
import assert from "node:assert/strict";
import { isDeepStrictEqual } from "node:util";
import { sleep } from "./chromium.mjs";
import { openGame, textOf } from "./game.mjs";

async function gameOn(browser) {
  return {
    headline: await textOf(browser, ".brief h2"),
    dice: await textOf(browser, ".seat:not(.vacant)"),
    scorecard: await textOf(browser, ".scorecard dd"),
  };
}

// Kills the browser in two seconds, and starts it again. Gives the game as it was.
export async function crash(browser) {
  await sleep(2000);
  const before = await gameOn(browser);
  await browser.kill();
  await browser.start();
  return before;
}

export function watchForNotice() {
  new MutationObserver(() => window.seenNotice ??= document.querySelector(".notice p")?.textContent)
    .observe(document, { childList: true, subtree: true });
}

// The game has to come back and stay, with no notice even on the way.
export async function expectBack(browser, game) {
  const deadline = Date.now() + 20_000;
  while (!isDeepStrictEqual(await gameOn(browser), game) && Date.now() < deadline) await sleep(50);
  await sleep(500);
  assert.deepEqual(await gameOn(browser), game);
  assert.equal(await browser.run(() => window.seenNotice), undefined);
}

export async function crashAndReopen(browser) {
  const before = await crash(browser);
  await browser.prepare(watchForNotice);
  await openGame(browser);
  await expectBack(browser, before);
  return before;
}

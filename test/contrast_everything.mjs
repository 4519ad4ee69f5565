#!/usr/bin/env node
// With forced colors, everything on each screen stands out from what's behind it. It finds the
// words and shapes by itself, so it covers those that are added later.
import assert from "node:assert/strict";
import { test } from "node:test";
import { withBrowser } from "./support/chromium.mjs";
import { click, finishedSave, letPipsLand, openGame, pour, storeSave } from "./support/game.mjs";
import { contrastsOf, forceColors } from "./support/pixels.mjs";

// Nobody plays by these.
const ornaments = [
  ".shadow, .shine, .glint, .chain, .brass, .body, .side rect, .halo",
  ".sr-only, .waiting *, :disabled:not(.seat), :disabled:not(.seat) *",
].join();

// What shows a state, and how to take that state away.
const states = [
  [".lit", (it) => it.classList.remove("lit")],
  [".ahead", (it) => it.classList.remove("ahead")],
  ["[aria-current=true]", (it) => it.setAttribute("aria-current", "false")],
];

async function faintThings(browser) {
  // Shapes can lie on one another, so each kind is a layer of its own.
  const layers = await browser.run((ornaments) => {
    const kinds = [];
    const screen = document.querySelector("dialog[open]") ?? document.body;
    for (const it of document.querySelectorAll("[data-layer]")) delete it.dataset.layer;
    for (const it of screen.querySelectorAll("*")) {
      const hasWords = [...it.childNodes].some((node) => node.nodeType === 3 && node.data.trim());
      const isIcon = it.matches("svg[viewBox='0 0 24 24']");
      const isShape = it instanceof SVGGeometryElement && !it.closest("svg[viewBox='0 0 24 24']");
      if (!(hasWords || isIcon || isShape || it.matches(".mark")) || it.matches(ornaments)) continue;
      if (it.getBoundingClientRect().width === 0) continue;

      const kind = isShape ? `${it.tagName} ${it.classList}` : "words";
      if (!kinds.includes(kind)) kinds.push(kind);
      it.dataset.layer = kinds.indexOf(kind);
    }

    return kinds.length;
  }, ornaments);

  const seen = [];
  for (let layer = 0; layer < layers; layer++) {
    seen.push(...await contrastsOf(browser, `[data-layer="${layer}"]`));
  }

  assert.ok(seen.length >= 3);
  if (await browser.run(() => document.querySelector("dialog[open]") === null)) {
    for (const state of states) seen.push(...await contrastsOf(browser, ...state));
  }

  return seen.filter((it) => it.contrast < 3).map((it) => `${it.contrast.toFixed(1)} ${it.what}`);
}

const screens = {
  "a plan": (browser) => click(browser, "Hint"),
  "a pour by the red lines": async (browser) => {
    await click(browser, "Pour");
    await letPipsLand(browser, 1);
  },
  "a closed circle": async (browser) => {
    await click(browser, "Stop pouring");
    await pour(browser, [3, 3, 3, 4, 4]);
  },
  "a die's dialog": (browser) => click(browser, "Sky"),
  "the finale": async (browser) => {
    await storeSave(browser, finishedSave);
    await openGame(browser);
    await click(browser, "Mint");
  },
  "the question": (browser) => click(browser, "Play again"),
};

await Promise.all(["dark", "light"].map((theme) => test(`nothing is faint in the ${theme} theme`, () =>
  withBrowser(async (browser) => {
    await browser.start();
    await forceColors(browser, theme);
    await openGame(browser);
    const faint = [];
    for (const [name, show] of Object.entries(screens)) {
      await show(browser);
      faint.push(...(await faintThings(browser)).map((thing) => `${name}: ${thing}`));
    }

    assert.ok(faint.length === 0, `${faint.length} things are faint:\n${faint.join("\n")}`);
  })
)));

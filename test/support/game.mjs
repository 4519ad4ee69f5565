// What the scripts share: a player, who works the page in a real browser.

// The finished circle of the first game, of strength 32, as the page saved it before it kept a copy.
export const finishedSave = JSON.stringify({
  history: [
    [2, 2, 2, 3, 6, 6], [1, 1, 4, 5, 5, 5], [3, 3, 3, 4, 4, 4], [2, 2, 2, 5, 5, 5],
    [3, 3, 3, 3, 4, 5], [2, 3, 4, 4, 4, 4], [2, 2, 4, 4, 4, 5], [2, 2, 3, 4, 5, 5],
    [2, 2, 2, 2, 5, 8], [0, 2, 2, 5, 6, 6], [0, 3, 3, 5, 5, 5], [1, 4, 4, 4, 4, 4],
  ].map((faces) => ({ faces })),
  order: "ember honey lilac ruby toffee jade mint cobalt sky rose lime pearl".split(" "),
  pours: 10,
  hints: 0,
  longest_circle: 12,
  strongest_circle: 32,
});

// Stores a save, from an address that doesn't run the game.
export async function storeSave(browser, text) {
  await browser.visit("/icon.svg");
  await browser.run((text) => localStorage.setItem("progress", text), text);
}

// The page only gets a frame when the player gives it one, so a pour is exact, and can be held
// still.
export async function openGame(browser) {
  await browser.visit();
  await browser.until(() => document.querySelector("main") !== null);
  await browser.run(() => {
    let waiting = [];
    let now = performance.now();
    window.requestAnimationFrame = (callback) => waiting.push(callback);
    window.giveFrame = () => {
      now += 100;
      for (const callback of waiting.splice(0)) callback(now);
      return new Promise((resolve) => setTimeout(resolve));
    };
  });
}

export function textOf(browser, selector) {
  return browser.run(
    (selector) => [...document.querySelectorAll(selector)].map((it) => it.textContent).join(" "),
    selector,
  );
}

// Presses the button whose words or label begin with these, once there is one.
export async function click(browser, words) {
  await browser.until((words) => {
    const button = [...document.querySelectorAll("button:enabled")]
      .find((it) => (it.ariaLabel ?? it.textContent).startsWith(words));
    button?.click();
    return button !== undefined;
  }, words);
}

export function letPipsLand(browser, pips) {
  return browser.run(async (pips) => {
    const left = () => Number(document.querySelector(".supply").textContent);
    const goal = Math.max(0, left() - pips);
    while (left() > goal) await giveFrame();
  }, pips);
}

// Pours these five faces, and the sixth gets the rest.
export async function pour(browser, faces) {
  await click(browser, "Pour");
  for (const pips of faces) {
    await letPipsLand(browser, pips);
    await click(browser, "Turn the die");
  }

  await letPipsLand(browser, 21);
}

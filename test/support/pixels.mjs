// Reads what a browser has really painted.

// Keeps a picture of the window in the page, where `pictures[name](x, y)` is a pixel's luminance.
export async function takePicture(browser, name) {
  const { data } = await browser.send("Page.captureScreenshot", { optimizeForSpeed: true });
  await browser.run(async (name, data) => {
    const bytes = Uint8Array.from(atob(data), (letter) => letter.charCodeAt(0));
    const image = await createImageBitmap(new Blob([bytes]));
    const pen = new OffscreenCanvas(image.width, image.height).getContext("2d");
    pen.drawImage(image, 0, 0);
    const pixels = pen.getImageData(0, 0, image.width, image.height).data;
    const light = (at) => (pixels[at] / 255) ** 2.2;

    // Luminance and contrast are as WCAG has them, near enough.
    window.contrast = (a, b) => (Math.max(a, b) + 0.05) / (Math.min(a, b) + 0.05);
    (window.pictures ??= {})[name] = (x, y) => {
      const at = 4 * (Math.floor(y) * image.width + Math.floor(x));
      return 0.2126 * light(at) + 0.7152 * light(at + 1) + 0.0722 * light(at + 2);
    };
  }, name, data);
}

// How far each match stands out from what's behind it. That's the greatest change in any of its
// pixels when `takeAway` is done to them all.
export async function contrastsOf(browser, selector, takeAway = (it) => it.style.visibility = "hidden") {
  await takePicture(browser, "with");
  await browser.run((selector) => {
    window.matches = [...document.querySelectorAll(selector)].map((element) => ({
      element,
      box: element.getBoundingClientRect(),
      attributes: [...element.attributes].map(({ name, value }) => [name, value]),
    }));
  }, selector);

  await browser.run(`() => matches.forEach(({ element }) => (${takeAway})(element))`);
  await takePicture(browser, "without");
  return browser.run(() => matches.map(({ element, box, attributes }) => {
    element.style.visibility = "";
    for (const [name, value] of attributes) if (name !== "style") element.setAttribute(name, value);

    // Outlines and strokes lie a little outside the box.
    const margin = element.matches("path, .lit, [aria-current]") ? 12 : 0;
    let most = 1;
    for (let y = box.top - margin; y < box.bottom + margin; y++) {
      for (let x = box.left - margin; x < box.right + margin; x++) {
        most = Math.max(most, contrast(pictures.with(x, y), pictures.without(x, y)) || 1);
      }
    }

    return { what: element.outerHTML.slice(0, 70), contrast: most };
  }));
}

// Counts a grid's cells by the key whose shape each is nearest to, taking no notice of hue.
export async function readGrid(browser, label) {
  await takePicture(browser, "grid");
  return browser.run((label) => {
    const matchup = document.querySelector(`.grid[aria-label="${label}"]`).parentElement;
    const corner = matchup.querySelector("thead td").getBoundingClientRect();
    const paper = pictures.grid(corner.x + 2, corner.y + 2);
    const shapeOf = (mark) => {
      const box = mark.getBoundingClientRect();
      const parts = [0.14, 0.5, 0.86];
      return parts.flatMap((down) => parts.map((across) => {
        const pixel = pictures.grid(box.x + across * box.width, box.y + down * box.height);
        return contrast(pixel, paper) >= 3;
      }));
    };

    const keys = [...matchup.querySelectorAll(".totals dt")]
      .map((key) => ({ name: key.textContent, shape: shapeOf(key.querySelector(".mark")) }));
    const counts = {};
    for (const mark of matchup.querySelectorAll("td .mark")) {
      const shape = shapeOf(mark);
      const gap = (key) => key.shape.filter((isInked, at) => isInked !== shape[at]).length;
      const [nearest, next] = keys.toSorted((a, b) => gap(a) - gap(b));
      const name = shape.includes(true) && gap(nearest) < gap(next) ? nearest.name : "unreadable";
      counts[name] = (counts[name] ?? 0) + 1;
    }

    return counts;
  }, label);
}

// The window is tall enough for the whole page, and nothing in it moves by itself.
export async function forceColors(browser, theme) {
  const size = { width: 1280, height: 960, deviceScaleFactor: 1, mobile: false };
  await browser.send("Emulation.setDeviceMetricsOverride", size);
  await browser.send("Emulation.setEmulatedMedia", {
    features: [
      { name: "forced-colors", value: "active" },
      { name: "prefers-color-scheme", value: theme },
      { name: "prefers-reduced-motion", value: "reduce" },
    ],
  });
}

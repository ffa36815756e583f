#!/usr/bin/env node
// Page tests can't force colors, as a high-contrast theme does. So this does, and reads the screen.
import assert from "node:assert/strict";
import { withPage } from "./support/browser.mjs";
import { stepsIn } from "./support/steps.mjs";

await withPage(async ({ send, run }) => {
  const { nextFrame, press, draw, seek, box } = stepsIn(run);

  // How bright the screen is at each of these points, from 0 to 255.
  async function brightness(points) {
    await nextFrame();
    const { data } = await send("Page.captureScreenshot", {});
    return run(
      async (data, points) => {
        const bytes = Uint8Array.from(atob(data), (letter) => letter.charCodeAt(0));
        const picture = await createImageBitmap(new Blob([bytes]));
        const pen = new OffscreenCanvas(picture.width, picture.height).getContext("2d");
        pen.drawImage(picture, 0, 0);
        return points.map(([x, y]) => {
          const [red, green, blue] = pen.getImageData(x, y, 1, 1).data;
          return 0.2 * red + 0.7 * green + 0.1 * blue;
        });
      },
      data,
      points,
    );
  }

  // Points that are this many pixels inside a box: all along its top and bottom, and at each end.
  function rim({ left, right, top, bottom }, depth) {
    const [x0, x1] = [Math.round(left) + depth, Math.round(right) - 1 - depth];
    const [y0, y1] = [Math.round(top) + depth, Math.round(bottom) - 1 - depth];
    const middle = Math.round((y0 + y1) / 2);
    const points = [[x0, middle], [x1, middle]];
    for (let x = x0 + 8; x <= x1 - 8; x += 3) points.push([x, y0], [x, y1]);
    return points;
  }

  for (const [scheme, ground] of [["dark", 0], ["light", 255]]) {
    const isInked = async (points) =>
      (await brightness(points)).every((level) => Math.abs(level - ground) > 120);

    // Whose bars have a whole outline that's at least this many pixels thick.
    async function outlined(grid, thickness) {
      const bars = await run(
        (grid) => [...document.querySelectorAll(`${grid} .bar`)].map((bar) => bar.dataset.passenger),
        grid,
      );
      const found = [];
      for (const who of bars) {
        const place = await box(`${grid} .bar[data-passenger=${who}]`);
        const rims = Array.from({ length: thickness }, (_, depth) => rim(place, depth));
        if (await isInked(rims.flat())) found.push(who);
      }

      return found;
    }

    const features = [
      { name: "forced-colors", value: "active" },
      { name: "prefers-color-scheme", value: scheme },
      { name: "prefers-reduced-motion", value: "reduce" },
    ];
    await send("Emulation.setEmulatedMedia", { features });
    await draw("Magician", 3, 1, 3);
    await draw("Nurse", 2, 0, 1);
    await draw("Detective", 2, 2, 3);
    assert.deepEqual(await outlined(".berth-list", 1), ["detective", "magician", "nurse"]);
    for (const who of ["detective", "magician", "nurse"]) {
      if (who !== "detective") await press(`Draw the ${who}`);
      assert.deepEqual(await outlined(".berth-list", 4), [who]);
    }

    await press("Solution");
    await press("Show me");
    await seek(0);
    assert.deepEqual(await outlined(".film", 1), ["detective", "magician", "nurse", "violinist"]);

    // This is part way along the first leg, so that the line isn't on one of the grid's own.
    await seek(5000);
    const [line, row] = [await box(".playhead"), await box(".film .cell")];
    assert.ok(await isInked([[line.x + 1, row.y + 5]]), "the line on the film's grid can't be seen");

    await press("Close");
    await press("Clear the grid");
  }
});

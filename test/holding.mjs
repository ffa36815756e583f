#!/usr/bin/env node
// Two things that page tests can't do to a pressed grid: add a scrollbar, and lose the release.
import assert from "node:assert/strict";
import { withPage } from "./support/browser.mjs";
import { stepsIn } from "./support/steps.mjs";

await withPage(async ({ send, run }) => {
  const { nextFrame, until, press, draw, box } = stepsIn(run);
  const pageHeight = () => run(() => document.documentElement.scrollHeight);

  async function resize(height) {
    const window = { width: 1920, height, deviceScaleFactor: 1, mobile: false };
    await send("Emulation.setDeviceMetricsOverride", window);
    await nextFrame();
  }

  await resize(800);
  await press("Exact meanings");
  await draw("Magician", 3, 1, 3);
  await draw("Detective", 2, 2, 3);

  // The page just fits with the detective's notes, and not with the magician's.
  const height = (await pageHeight()) + 10;
  await resize(height);
  const grid = await box(".grid");
  const bar = await box(".bar[data-passenger=magician]");
  const at = { x: bar.x + bar.width / 2, y: bar.y + bar.height / 2, button: "left", clickCount: 1 };
  for (const type of ["mousePressed", "mouseReleased"]) {
    await send("Input.dispatchMouseEvent", { type, ...at });
    await nextFrame();
    assert.deepEqual(await box(".grid"), grid, `the grid moved at ${type}`);
  }

  assert.ok((await pageHeight()) > height, "the page never needed a scrollbar");

  // The mouse moves on with no button down, and the wheel has to work again.
  await send("Input.dispatchMouseEvent", { type: "mousePressed", ...at });
  await send("Input.dispatchMouseEvent", { type: "mouseMoved", x: 5, y: 5 });
  await send("Input.dispatchMouseEvent", { type: "mouseWheel", x: 5, y: 5, deltaX: 0, deltaY: 40 });
  await until("the page scrolls", async () => {
    await nextFrame();
    return (await box(".grid")).y === grid.y - 40;
  });
});

#!/usr/bin/env node
// The carriage rocks by a CSS animation, which page tests hold still. So this watches it for real.
import assert from "node:assert/strict";
import { withPage } from "./support/browser.mjs";
import { stepsIn } from "./support/steps.mjs";

await withPage(async ({ send, run }) => {
  const { nextFrame, until, press, seek } = stepsIn(run);

  // How many degrees the element is turned by on the screen, or null if it isn't there.
  const tilt = (selector) =>
    run((selector) => {
      const matrix = document.querySelector(selector)?.getScreenCTM();
      return matrix ? (Math.atan2(matrix.b, matrix.a) * 180) / Math.PI : null;
    }, selector);

  // It has to keep going, so this waits for two whole swings.
  async function expectRocking(selector, degrees) {
    for (const side of [1, -1, 1, -1]) {
      const leans = async () => side * (await tilt(selector)) > degrees;
      await until(`${selector} leans past ${side * degrees}°`, leans);
    }
  }

  // The different tilts that show in 30 frames, once the last step has had time to take effect.
  async function tiltsSeen(selector) {
    const seen = new Set();
    for (let frame = -5; frame < 30; frame++) {
      await nextFrame();
      if (frame >= 0) seen.add(await tilt(selector));
    }

    return [...seen];
  }

  const preferMotion = (value) =>
    send("Emulation.setEmulatedMedia", { features: [{ name: "prefers-reduced-motion", value }] });

  await preferMotion("no-preference");
  await expectRocking(".preview .rocks", 0.1);

  await press("Solution");
  await press("Show me");
  await seek(4000);
  await press("Play");
  await expectRocking(".film .rocks .sleeper", 0.3);

  await seek(5500);
  assert.equal((await tiltsSeen(".film .rocks")).length, 1, "it rocks while the film is paused");
  await seek(9000);
  assert.deepEqual(await tiltsSeen(".film .rocks"), [0], "it isn't level at a station");

  await preferMotion("reduce");
  await seek(4500);
  await press("Play");
  for (const selector of [".film .rocks", ".preview .rocks"]) {
    assert.deepEqual(await tiltsSeen(selector), [0], `${selector} rocks despite reduced motion`);
  }
});

// Steps that the scripts share. `run` is the one that withPage gives.
import assert from "node:assert/strict";

export function stepsIn(run) {
  const nextFrame = () => run(() => new Promise(requestAnimationFrame));

  async function until(what, isSo) {
    const deadline = Date.now() + 30_000;
    while (!(await isSo())) {
      assert.ok(Date.now() < deadline, `gave up waiting until ${what}`);
      await nextFrame();
    }
  }

  const press = (label) =>
    until(`there's a ${label} button`, () =>
      run((label) => {
        const buttons = [...document.querySelectorAll("button, label")];
        const button = buttons.find((it) => (it.ariaLabel ?? it.textContent.trim()) === label);
        button?.click();
        return button !== undefined;
      }, label),
    );

  async function draw(who, row, firstLeg, lastLeg) {
    await press(who);
    for (const leg of [firstLeg, lastLeg]) {
      await run((id) => document.getElementById(id).click(), `cell-${row}-${leg}`);
      await nextFrame();
    }
  }

  // Moving the slider also pauses the film.
  async function seek(ms) {
    await until("the film is open", () => run(() => document.querySelector(".film") !== null));
    await run((ms) => {
      const slider = document.querySelector(".film input");
      slider.value = ms;
      slider.dispatchEvent(new Event("input", { bubbles: true }));
    }, ms);
  }

  const box = (selector) =>
    run((selector) => document.querySelector(selector).getBoundingClientRect().toJSON(), selector);

  return { nextFrame, until, press, draw, seek, box };
}

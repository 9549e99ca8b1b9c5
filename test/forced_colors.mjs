#!/usr/bin/env node
// Reads the page's pixels with forced colors, light and dark.
import { contrast, expect, withPage } from "./browser.mjs";

const range = (count) => Array.from({ length: count }, (_, i) => i);

async function expectLines(page, scheme) {
  const board = await page.box("#grid"), side = board.width / 9;
  const { at } = await page.picture(board);
  const paper = at(board.x + 4.5 * side, board.y + 4.5 * side);
  const thickness = (levelAt) => range(11).filter((i) => contrast(levelAt(i - 5), paper) >= 3).length;

  // The first row and column are left out, since the cursor is in A1.
  for (const along of range(8).map((it) => (it + 1.5) * side)) {
    const down = range(8).map((it) => thickness((off) => at(board.x + (it + 1) * side + off, board.y + along)));
    const across = range(8).map((it) => thickness((off) => at(board.x + along, board.y + (it + 1) * side + off)));
    for (const lines of [down, across]) {
      const [thin, heavy] = [[0, 1, 3, 4, 6, 7], [2, 5]].map((which) => which.map((it) => lines[it]));
      if (Math.min(...thin) > 0 && Math.min(...heavy) > Math.max(...thin)) continue;
      return expect(false, `${scheme}: the lines between squares are ${lines} pixels thick`);
    }
  }
}

async function expectReadable(page, scheme, selector) {
  const { levels } = await page.picture(await page.box(selector));
  const ratio = contrast(Math.min(...levels), Math.max(...levels));
  expect(ratio >= 4.5, `${scheme}: ${selector} has a contrast of ${ratio.toFixed(1)}`);
}

// A stroke runs unbroken from corner to corner of the mark, with no ink beside its ends.
async function isStruck(page, selector) {
  const mark = await page.box(selector);
  const { at } = await page.picture(mark, 3);
  const level = (x, y) => at(mark.x + x * mark.width, mark.y + y * mark.height);
  const paper = level(0.22, 0.22);
  return range(15).every((i) => contrast(level(0.22 + 0.04 * i, 0.78 - 0.04 * i), paper) >= 3);
}

// Which of the timeline's bars have a marker under them.
async function markedBars(page) {
  const timeline = await page.box(".timeline"), y = timeline.bottom + 4;
  const { at } = await page.picture({ ...timeline, height: timeline.height + 12 });
  const middles = await page.run(() =>
    [...document.querySelectorAll(".timeline span")].map((it) => it.getBoundingClientRect())
      .map((box) => box.x + box.width / 2));
  const paper = at(timeline.x, timeline.y);
  const isDrawn = (x) => contrast(at(x, timeline.bottom - 1), paper) >= 3;
  if (!middles.every(isDrawn)) return "no bars";
  return range(middles.length).filter((i) => contrast(at(middles[i], y), paper) >= 3).join();
}

const paperOf = async (page, square) => {
  const box = await page.box(`[data-square=${square}]`);
  return (await page.picture(box)).at(box.x + 0.3 * box.width, box.y + 0.12 * box.height);
};

await withPage(async (page) => {
  for (const scheme of ["light", "dark"]) {
    await page.emulate({ scheme, isForced: true });
    await page.visit();
    for (const [square, wanted] of [["D2", true], ["E2", true], ["G2", false], ["I2", false]]) {
      const four = `[data-square=${square}] .mark:is(.crossed_out, .option)`;
      expect((await isStruck(page, four)) === wanted, `${scheme}: the 4 in ${square} is ${wanted ? "not " : ""}struck`);
    }

    for (const step of ["1", "2"]) {
      const marked = await markedBars(page);
      expect(marked === step, `${scheme}: at step ${step}, the timeline shows ${marked}`);
      if (step === "1") await page.click("Next");
    }

    const standsOut = contrast(await paperOf(page, "E5"), await paperOf(page, "B8")) >= 3;
    expect(standsOut, `${scheme}: the new 4 in E5 looks like the clue in B8`);

    await page.click("New puzzle");
    await expectLines(page, scheme);
    for (const pen of ["Clues", "My entries"]) {
      await page.click(pen);
      await expectReadable(page, scheme, ".pens .clue");
      await expectReadable(page, scheme, ".pens .entry");
    }
  }
});

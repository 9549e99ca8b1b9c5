#!/usr/bin/env node
// With forced colors, every screen can be read, and loses nothing that its ordinary look tells apart.
import { contrast, expect, withPage } from "./browser.mjs";

const wrongEntries = "#4+81+63..52....4.6..6.32.7....3.4..7.5.4.....2.8.6..2.1....9.35.6..9.6....36..2.1.7";

async function goToChain(page) {
  await page.click("Open");
  await page.click("Extreme: chains");
  while (!(await page.run(() => document.querySelector(".board .chain_end") !== null))) {
    await page.click("Next");
  }
}

// Each goes on from the one before.
const screens = {
  "a pattern": (page) => page.visit(),
  "a case being tried": (page) => page.click(".cases button"),
  "a single": (page) => page.click("Next"),
  "the choice of a square": (page) => page.click("One square"),
  "a chain": goToChain,
  "wrong entries": (page) => page.visit(wrongEntries),
  "squares out of reach": (page) => page.click("One square"),
  "a new puzzle": (page) => page.click("New puzzle"),
};

// How many pixels differ between two pictures, by at least some contrast.
const differing = (a, b, ratio) => a.levels.filter((it, i) => contrast(it, b.levels[i]) >= ratio).length;

// A disabled button is meant to be faint.
async function expectReadableText(page, where) {
  const texts = await page.run(() => {
    const found = [], walker = document.createTreeWalker(document.body, NodeFilter.SHOW_TEXT);
    while (walker.nextNode()) {
      const node = walker.currentNode, range = new Range();
      range.selectNode(node);
      const box = range.getBoundingClientRect();
      const onTop = document.elementFromPoint(box.x + box.width / 2, box.y + box.height / 2);
      const isShown = onTop?.contains(node) && box.bottom < innerHeight && !onTop.closest(":disabled");
      if (isShown && /\w/.test(node.data)) found.push({ text: node.data, ...box.toJSON() });
    }

    return found;
  });

  const { at } = await page.picture({ x: 0, y: 0, width: 1279, height: 999 });
  for (const { text, left, right, top, bottom } of texts) {
    let darkest = 255, lightest = 0;
    for (let y = top + 2; y < bottom - 2; y++) {
      for (let x = left; x < right; x++) {
        [darkest, lightest] = [Math.min(darkest, at(x, y)), Math.max(lightest, at(x, y))];
      }
    }

    expect(contrast(darkest, lightest) >= 4.5, `${where}: "${text}" can't be read`);
  }
}

// A state is a class, a light or being pressed, in the parts of the page that are drawn.
function statesShown(page) {
  return page.run(() => {
    const drawn = document.querySelectorAll(":is(.board, .timeline, .chips, .pens) *");
    const states = [...drawn].flatMap((it) => [...it.classList].map((name) => `.${name}`));
    for (const it of drawn) if (it.dataset.light) states.push(`[data-light=${it.dataset.light}]`);
    return [...new Set([...states, "[aria-pressed=true]"])];
  });
}

// Whether the screen looks any different without it.
async function shows(page, state) {
  const toggle = (isOn) => page.run((state, isOn) => {
    if (!isOn) {
      const within = `:is(.board, .timeline, .chips, .pens, .cases) ${state}`;
      window.stripped = document.querySelector(within);
    }

    const [, name, value] = state.match(/^\[(.*)=(.*)\]$/) ?? [];
    if (name) window.stripped?.setAttribute(name, isOn ? value : "");
    else window.stripped.classList.toggle(state.slice(1), isOn);
    for (const animation of document.getAnimations()) animation.finish();
    return window.stripped?.getBoundingClientRect().toJSON();
  }, state, isOn);

  if (!(await toggle(false))) return false;
  const { x, y, width, height } = await toggle(true);
  const around = { x: x - 8, y: y - 8, width: width + 16, height: height + 16 };
  const withIt = await page.picture(around);
  await toggle(false);
  const without = await page.picture(around);
  await toggle(true);
  return differing(withIt, without, 1.1) >= 10;
}

// One swatch is given each one's classes in turn, so that the pictures line up. They have to differ
// in light and dark, since the hues are the reader's to choose.
async function expectLegendToDiffer(page, scheme) {
  const looks = await page.run(() => [...document.querySelectorAll(".legend span")].map((it) => it.className));
  const pictures = [];
  for (const look of looks) {
    await page.run((look) => {
      const item = document.querySelector(".legend li"), swatch = item.firstElementChild;
      item.style.cssText = "position: fixed; left: 600px; top: 20px; width: 40px; height: 40px; justify-content: center";
      item.replaceChildren(Object.assign(swatch, { className: look, textContent: /strand/.test(look) ? "" : "5" }));
    }, look);

    pictures.push(await page.picture({ x: 600, y: 20, width: 40, height: 40 }, 2));
  }

  for (const [i, look] of looks.entries()) {
    for (const [k, other] of looks.slice(0, i).entries()) {
      expect(differing(pictures[i], pictures[k], 3) >= 40, `${scheme}: "${look}" looks like "${other}"`);
    }
  }
}

async function expectLegendToMatch(page, where) {
  const unlike = await page.run(() => {
    const style = (selector, part) => {
      const found = document.querySelector(selector);
      return found && getComputedStyle(found, part);
    };

    const ink = (it) => [
      it.color, it.fontWeight, it.fontStyle, it.textDecorationLine, it.backgroundImage, it.boxShadow,
      it.outlineStyle, it.forcedColorAdjust,
    ].join();

    const unlike = [];
    if (!style(".legend")) return unlike;
    for (const look of [".clue", ".entry", ".deduced", ".option", ".crossed_out", ".erased", ".chain_end"]) {
      const onGrid = style(`.square:not([data-light=answer], [data-light=wrong]) ${look}`);
      if (onGrid && ink(onGrid) !== ink(style(`.legend ${look}`))) unlike.push(look);
    }

    const ring = style("[data-light=witness]", "::after")?.borderTopColor;
    if (ring && !style(".legend .witness").boxShadow.includes(ring)) unlike.push(".witness");
    const line = style(".strands path")?.stroke;
    if (line && style(".legend .strand").borderTopColor !== line) unlike.push(".strand");
    return unlike;
  });

  expect(unlike.length === 0, `${where}: the legend's ${unlike} isn't as on the grid`);
}

await withPage(async (page) => {
  const tried = new Set();
  for (const [name, goThere] of Object.entries(screens)) {
    await page.emulate({ scheme: "light", isForced: false });
    await goThere(page);
    const states = [];
    for (const state of await statesShown(page)) {
      if (tried.has(state) || !(await shows(page, state))) continue;
      tried.add(state);
      states.push(state);
    }

    for (const scheme of ["light", "dark"]) {
      const where = `${scheme}, ${name}`;
      await page.emulate({ scheme, isForced: true });
      await expectReadableText(page, where);
      await expectLegendToMatch(page, where);
      for (const state of states) expect(await shows(page, state), `${where}: ${state} doesn't show`);
    }
  }

  for (const scheme of ["light", "dark"]) {
    await page.emulate({ scheme, isForced: true });
    await page.visit();
    await expectLegendToDiffer(page, scheme);
  }
});

#!/usr/bin/env node
// Whatever the ordinary look shows, forced colors show too. This finds the page's texts, cues and
// states for itself, so it covers any that are added to these screens later.
import { check, withPage } from "./support/page.mjs";
import { areDistinct, contrast, cueColors } from "./support/picture.mjs";

// The last class in each of these may be lost. It's either decoration, or words or a shape say the same.
const mayBeLost = [
  ".light", ".chart", ".flights", ".row-link", ".plain", ".ghost", ".mark", ".muted",
  ".race", // Its name ends in "race".
  ".chick", // It's labeled "New chick".
  ".mark-home", ".mark-flying", ".mark-boarding", ".mark-not_flown", // Each has its icon.
  ".report .success", // The figure has gone up.
  ".log .success", ".log .danger", ".log .warning", // Each count is under its heading.
  ".form-card .warning", // It says "Boarding".
  "button.primary", "button.danger", // Each says what it does.
];

// These three run in the page. Only an open dialog counts, since it dims the rest.
function findTexts() {
  const root = document.querySelector("dialog[open]") ?? document.body;
  const walker = document.createTreeWalker(root, NodeFilter.SHOW_TEXT), texts = [];
  while (walker.nextNode()) {
    const parent = walker.currentNode.parentElement, range = new Range();
    range.selectNode(walker.currentNode);
    const box = range.getClientRects()[0];
    if (!box || box.width < 3 || !range.toString().trim() || parent.closest(".sheet, :disabled, .sr-only")) continue;
    if (box.bottom > innerHeight) throw new Error("the window is too short");
    const style = getComputedStyle(parent);
    const channels = (parent instanceof SVGElement ? style.fill : style.color).match(/[\d.]+/g).slice(0, 3);
    const color = "#" + channels.map((it) => Math.round(it).toString(16).padStart(2, "0")).join("");
    texts.push({ words: range.toString(), box: box.toJSON(), color });
  }

  return texts;
}

function findCues() {
  const root = document.querySelector("dialog[open]") ?? document.body;
  return [...root.querySelectorAll("[class*=cue-]:not(.cue-chart)")].map((it) => ({
    name: `${it.parentElement.closest("[class]").classList[0]} ${it.localName}`,
    cue: it.getAttribute("class").match(/cue-(\w+)/)[1],
    box: it.getBoundingClientRect().toJSON(),
  }));
}

// Each class or state that changes only colors, once for each place that it's used in.
function findStates(mayBeLost) {
  const root = document.querySelector("dialog[open]") ?? document.body;
  window.states = new Map();
  for (const element of root.querySelectorAll(":not(.sheet *)")) {
    const place = `${element.parentElement.closest("[class]")?.classList[0]} ${element.localName}`;
    const add = (state, set) => states.set(`${place}${state}`, { element: element.closest("input")?.closest("label") ?? element, set });
    for (const name of element.classList) {
      if (mayBeLost.some((it) => it.endsWith(`.${name}`) && element.matches(it))) continue;
      add(`.${name}`, (isOn) => element.classList.toggle(name, isOn));
    }

    if (element.checked) add(":checked", (isOn) => { element.checked = isOn; });
    for (const name of ["ariaPressed", "ariaSelected", "ariaCurrent"]) {
      if (element[name] === "true") add(`[${name}]`, (isOn) => { element[name] = isOn ? "true" : null; });
    }
  }

  // Those that move something show in any colors. Those that change nothing have nothing to lose.
  const all = (element, read) => JSON.stringify([element, ...element.querySelectorAll("*")].map(read));
  const layout = (element) => all(element, (it) => it.getBoundingClientRect());
  const paint = (element) => all(element, (it) => [null, "::before"].map((pseudo) => {
    const { color, background, border, boxShadow } = getComputedStyle(it, pseudo);
    return [color, background, border, boxShadow];
  }));

  return [...states].filter(([_, { element, set }]) => {
    const [laidOut, painted] = [layout(element), paint(element)];
    set(false);
    const isColorAlone = element.checkVisibility() && layout(element) === laidOut && paint(element) !== painted;
    set(true);
    return isColorAlone;
  }).map(([name]) => name);
}

async function showsState(page, name) {
  const pictures = [];
  for (const isOn of [false, true]) {
    const box = await page.run((name, isOn) => {
      states.get(name).set(isOn);
      return states.get(name).element.getBoundingClientRect().toJSON();
    }, name, isOn);
    const clip = { x: Math.floor(box.x) - 3, y: Math.floor(box.y) - 3, width: Math.ceil(box.width) + 6, height: Math.ceil(box.height) + 6 };
    pictures.push((await page.picture(clip)).pixelsIn({ left: 0, top: 0, right: clip.width, bottom: clip.height }));
  }

  return pictures[0].some((it, i) => areDistinct(it, pictures[1][i]));
}

function countCues(picture, cues) {
  return cues.map(({ cue, box }) => picture.pixelsIn(box).filter((it) => it === cueColors[cue]).length);
}

// The map, without its rounded corners and the zoom buttons.
async function mapOf(page, picture) {
  const [{ left, top, right, bottom }] = await page.boxes(".sheet");
  return picture.pixelsIn({ left: left + 12, top: top + 12, right: right - 130, bottom: bottom - 12 }).join();
}

const faults = new Set(), tried = new Set();

async function compare(page, hasDialog = false) {
  await page.setColors("ordinary");
  const states = (await page.run(findStates, mayBeLost)).filter((it) => !tried.has(it));
  const ordinary = await page.picture();
  const [cueCounts, map] = [countCues(ordinary, await page.run(findCues)), await mapOf(page, ordinary)];
  for (const colors of ["light", "dark"]) {
    await page.setColors(colors);
    const [texts, cues, picture] = [await page.run(findTexts), await page.run(findCues), await page.picture()];
    for (const { words, box, color } of texts) {
      if (contrast(color, picture.groundOf(box)) < 4.5) faults.add(`${colors}: "${words}" can't be read`);
    }

    for (const [i, count] of countCues(picture, cues).entries()) {
      if (count < cueCounts[i] / 3) faults.add(`${colors}: ${cues[i].name} has lost its cue's color`);
    }

    if (!hasDialog && (await mapOf(page, picture)) !== map) faults.add(`${colors}: the map has changed`);
    for (const name of states) {
      if (!(await showsState(page, name))) faults.add(`${colors}: ${name} makes no difference`);
      tried.add(name);
    }
  }
}

await withPage(async (page) => {
  await page.resize(1366, 3400);
  await page.startGame(2);
  await page.playUntil("Begin season 2");
  for (const step of ["Pair Needle", "Pair Dandy", "Hatch a chick"]) await page.press(step);
  await compare(page);

  // By the end of season 4, the compasses mislead, and some birds leave the county.
  for (let season = 2; season <= 4; season++) await page.playUntil("On to the winter");
  await page.press("Follow Tansy");
  await compare(page);
  await page.playUntil("Plan the next toss");
  for (const step of ["Plan the next toss", "Basket Dandy"]) await page.press(step);
  await compare(page);
  await page.press("Season 3, Scarth Pass race");
  await compare(page);
  for (const [open, close] of [["Needle’s form card", "Close"], ["How to play", "Back to the loft"], ["New loft", "Cancel"]]) {
    await page.press(open);
    await compare(page, true);
    await page.press(close);
  }

  await page.playUntil("Start a new loft");
  await compare(page);
});

for (const fault of faults) check(false, fault);
check(tried.size >= 20, `only ${tried.size} states were found`);

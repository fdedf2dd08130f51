#!/usr/bin/env node
// Reads the winter, a race and a card off the screen, in forced colors, as a player of seed 2 would.
import { check, withPage } from "./support/page.mjs";
import { contrast, cueColors } from "./support/picture.mjs";

const cues = Object.values(cueColors);

function shows(picture, box, color) { return picture.pixelsIn(box).includes(color); }

// Text is there if some of its pixels stand out from the ground.
function isLegible(picture, box) {
  const ground = picture.groundOf(box);
  return picture.pixelsIn(box).filter((it) => contrast(it, ground) >= 4.5).length >= 5;
}

async function readWinter(page, colors) {
  const picture = await page.picture();
  const edges = (await page.boxes(".candidate label")).map((it) => picture.at(it.left + 0.5, it.top + it.height / 2));
  const unlike = edges.map((edge) => edge !== edges[1]);
  check(`${unlike}` === "true,false,false,false,true,false", `${colors}: Needle and Dandy don't look picked`);

  for (const needle of [".pairing fieldset:first-child .candidate:first-of-type", ".birds tbody tr:first-child"]) {
    const pips = (await page.boxes(`${needle} .pips i`)).map((it) => picture.middleOf(it));
    const counts = cues.map((cue) => pips.filter((it) => it === cue).length);
    check(`${counts}` === "2,1,5", `${colors}: the pips in ${needle} count as ${counts}`);
  }

  const shares = (await page.boxes(".trust-bar span")).map((box, i) => shows(picture, box, cues[i % 3]));
  check(shares.length === 18 && shares.every(Boolean), `${colors}: a trust bar is missing a share`);
  const key = (await page.boxes(".key li")).map((box, i) => shows(picture, box, cues[i]));
  check(key.length === 3 && key.every(Boolean), `${colors}: the map's key is missing a color`);
}

async function readRace(page, colors) {
  const picture = await page.picture();
  const parts = await page.boxes(".roll-call [aria-pressed=true] :is(strong, small, .medal)");
  check(parts.length === 3 && parts.every((it) => isLegible(picture, it)), `${colors}: Needle's entry can't be read`);
  const [followed] = await page.boxes(".roll-call [aria-pressed=true]");
  const others = await page.boxes(".roll-call [aria-pressed=false]");
  const standsOut = others.every((it) => contrast(picture.groundOf(it), picture.groundOf(followed)) >= 3);
  check(others.length === 5 && standsOut, `${colors}: Needle's entry looks like the others`);

  // The race was overcast, so the sun has no line.
  const [chart] = await page.boxes(".cue-chart");
  const named = (await page.boxes(".report li strong")).map((box, i) => shows(picture, box, cues[i]));
  check(named.length === 3 && named.every(Boolean), `${colors}: the report is missing a cue's color`);
  check(cues.slice(1).every((it) => shows(picture, chart, it)), `${colors}: the chart is missing a line`);

  const days = (await page.boxes(".days i")).map((it) => picture.middleOf(it));
  check(days.slice(0, 4).every((it) => it !== days[4]), `${colors}: today looks like the days that have passed`);
}

// The ordinary look tells the seasons apart by their stripes.
async function readCard(page, colors) {
  const picture = await page.picture();
  const [, second] = await page.boxes(".seasons div");
  const line = picture.at(Math.round(second.left), second.bottom - 5);
  check(contrast(line, picture.groundOf(second)) >= 3, `${colors}: the trust chart's seasons run together`);
}

await withPage(async (page) => {
  async function inForcedColors(read) {
    for (const colors of ["light", "dark"]) {
      await page.setColors(colors);
      await read(page, colors);
    }
  }

  await page.resize(1366, 1300);
  await page.startGame(2);
  await page.playUntil("Begin season 2");
  await page.press("Pair Needle");
  await page.press("Pair Dandy");
  await page.run(() => document.querySelector("#next-step").focus());
  await inForcedColors(readWinter);

  await page.playUntil("On to the winter");
  await page.press("Follow Needle");
  await inForcedColors(readRace);
  await page.press("Needle’s form card");
  await inForcedColors(readCard);
});

#!/usr/bin/env node
// In a high-contrast theme, the browser drops backgrounds and shadows and recolors borders. This
// looks at the pixels, to check that the timeline, the strip and the list can still be read.
import { withPage } from "./lib/chromium.mjs";

// WCAG asks for this much contrast between a control's parts.
const clear = 3;
const contrast = (...values) => (Math.max(...values) + 0.05) / (Math.min(...values) + 0.05);
const range = (from, to) => Array.from({ length: to - from }, (_, i) => from + i);
const middle = box => box.top + box.height / 2;

function expect(what, seen, wanted) {
  if (JSON.stringify(seen) === JSON.stringify(wanted)) return;
  console.error(`${what}: saw ${JSON.stringify(seen)}, and not ${JSON.stringify(wanted)}`);
  process.exitCode = 1;
}

async function pauseOn(page, frame) {
  const text = selector => page.run(it => document.querySelector(it).textContent.trim(), selector);
  if (await text(".play") === "Pause") await page.click("Pause");
  while (!(await text("#frame")).startsWith("Frame 1 of")) await page.click("Previous frame");
  for (const _ of range(1, frame)) await page.click("Next frame");
}

// What a picture shows, where (0, 0) has the theme's background.
function reading(at) {
  const isInked = (x, y) => contrast(at(x, y), at(0, 0)) >= clear;
  return {
    isInked,
    hasLine: (x, y) => contrast(...range(-2, 3).map(step => at(x + step, y))) >= clear,

    // A lane's frames, with # where there's a clip. This looks above the handles, and to one side
    // of the playhead.
    clips: (lane, frames) => range(0, frames)
      .map(frame => lane.left + (frame + 0.25) * lane.width / frames)
      .map(x => isInked(x, lane.top + 5) ? "#" : ".")
      .join(""),
  };
}

async function checkLoop(page, scheme) {
  await page.open(1300, 850);
  await pauseOn(page, 6);
  const { isInked, hasLine, clips } = reading(await page.picture("loop", scheme, true));
  const lanes = await page.boxes("[class*=leg-] .lane");
  expect(`${scheme}: the clips`, lanes.map(lane => clips(lane, 32)), [
    "#####################...........",
    "........#####################...",
    "#####...........################",
    "#############...........########",
  ]);

  // A handle is 7 pixels in from each end of a clip.
  const ends = [[0, 21], [8, 29], [16, 5], [24, 13]];
  for (const [i, lane] of lanes.entries()) {
    const x = frame => lane.left + frame * lane.width / 32;
    const handles = [x(ends[i][0]) + 7, x(ends[i][1]) - 7].map(it => hasLine(it, middle(lane)));
    expect(`${scheme}: lane ${i + 1}'s handles`, handles, [true, true]);
    expect(`${scheme}: lane ${i + 1}'s playhead`, hasLine(x(5.5), middle(lane)), true);
  }

  const names = await page.boxes("[class*=leg-] .name");
  const dots = names.map(name => isInked(name.left + 6, middle(name)));
  expect(`${scheme}: the filled dots`, dots, [true, false, false, true]);

  const [gait] = await page.boxes("[aria-selected=true] small");
  const isLegible = range(0, 20).some(step => hasLine(gait.left + step, middle(gait)));
  expect(`${scheme}: the gait on the chosen cow's tab`, isLegible, true);
}

async function checkShot(page, scheme) {
  await page.open(1300, 850);
  await page.click("Shot");
  await pauseOn(page, 1);
  const { isInked, hasLine, clips } = reading(await page.picture("shot", scheme, true));
  const lanes = await page.boxes("[class*=leg-] .lane");
  const standing = Array(4).fill("#".repeat(24));
  expect(`${scheme}: the stand's clips`, lanes.map(lane => clips(lane, 24)), standing);

  const [strip] = await page.boxes(".strip");
  const x = frame => strip.left + frame * strip.width / 240;
  expect(`${scheme}: the strip's playhead`, isInked(x(0.5), strip.top - 2), true);
  const beginnings = [24, 56, 184, 216].map(frame => hasLine(x(frame), strip.top + 3));
  expect(`${scheme}: where each part and join begins`, beginnings, [true, true, true, true]);

  const bars = (await page.boxes(".part")).map(part => isInked(part.left + 1, middle(part)));
  expect(`${scheme}: the current part`, bars, [true, false, false]);
}

// The strip, the lanes and the list, each as its box and the luminance at a point from its corner.
// They're measured each time, since the buttons above them are wider in forced colors.
async function drawings(page, name, scheme, isForced) {
  const at = await page.picture(name, scheme, isForced);
  const boxes = await page.boxes(".strip, .tracks, .parts");
  return boxes.map(box => ({ box, at: (x, y) => at(box.left + x, box.top + y) }));
}

// The points where one drawing has an edge, and the other has nothing near that's as clear.
function edgesMissing(from, other, faintest, wanted) {
  const near = range(-2, 4), points = [];
  for (const y of range(-1, Math.ceil(from.box.height))) {
    for (const x of range(-1, Math.ceil(from.box.width))) {
      const edge = contrast(from.at(x, y), from.at(x + 1, y), from.at(x, y + 1));
      if (edge < faintest) continue;
      const around = near.flatMap(down => near.map(across => other.at(x + across, y + down)));
      if (contrast(...around) < Math.min(edge, wanted)) points.push([x, y]);
    }
  }

  return points;
}

// Runs in the page. It names what's at those points, other than controls that the browser draws.
function namesAt(box, points) {
  const controls = [...document.querySelectorAll("button, select, input")]
    .map(it => it.getBoundingClientRect());
  const isIn = (it, x, y) =>
    it.left - 3 < x && x < it.right + 3 && it.top - 3 < y && y < it.bottom + 3;
  const names = points
    .map(([x, y]) => [box.left + x, box.top + y])
    .filter(([x, y]) => !controls.some(control => isIn(control, x, y)))
    .map(([x, y]) => document.elementFromPoint(x, y))
    .map(it => it.classList[0] ?? it.localName);
  return [...new Set(names)].sort();
}

// Whatever is drawn there, each edge that shows in ordinary colors is at least as clear in forced
// ones, and those draw nothing where there was nothing.
async function checkEdges(page, scheme, name) {
  const ordinaries = await drawings(page, name, scheme, false);
  for (const [i, forced] of (await drawings(page, name, scheme, true)).entries()) {
    const lost = edgesMissing(ordinaries[i], forced, 1.05, clear);
    const added = edgesMissing(forced, ordinaries[i], clear, 1.01);
    for (const [how, points] of Object.entries({ lost, added })) {
      const names = await page.run(namesAt, forced.box, points);
      expect(`${scheme}, ${name}: edges are ${how} in`, names, []);
    }
  }
}

async function checkEveryEdge(page, scheme, width, height) {
  await page.open(width, height);
  await pauseOn(page, 6);
  for (const preset of ["Hind limp", "Gallop"]) {
    await page.click(preset);
    await checkEdges(page, scheme, `${preset}-${width}`);
  }

  // This has a stand, a start, a part, a change, another part and a stop, and is in mid stride.
  for (const label of ["Shot", "Remove part 3", "Add strides", "Add a stand"]) {
    await page.click(label);
  }

  await pauseOn(page, 45);
  await checkEdges(page, scheme, `changing-${width}`);
}

await withPage(async page => {
  for (const scheme of ["light", "dark"]) {
    await checkLoop(page, scheme);
    await checkShot(page, scheme);
    await checkEveryEdge(page, scheme, 1300, 1100);
    await checkEveryEdge(page, scheme, 390, 1900);
  }
});

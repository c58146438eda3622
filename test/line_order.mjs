#!/usr/bin/env node
// On the screen, each arrow in a loop's or a route's line has to point from cause to effect. This is
// a script because a page test can neither measure part of a text nor open the handout.
import assert from "node:assert/strict";
import { withChromium } from "./support/chromium.mjs";

// This runs in the page. It gives each line that has an arrow, as its names and arrows in the order
// that they're seen: from left to right, and then down.
function linesSeen(selector) {
  return [...document.querySelectorAll(selector)].filter((line) => line.textContent.includes("→")).map((line) => {
    const letters = [], walker = document.createTreeWalker(line, NodeFilter.SHOW_TEXT);
    while (walker.nextNode()) {
      for (let at = 0; at < walker.currentNode.length; at++) {
        const range = new Range();
        range.setStart(walker.currentNode, at);
        range.setEnd(walker.currentNode, at + 1);
        letters.push(range.getBoundingClientRect());
      }
    }

    // The handout ends a route with its verdict, as in " (Helps · 2 arrows)".
    const text = line.textContent.replace(/ \(\w+ · [^()]*\)$/, "");
    const boxes = [...text.matchAll(/→|[^→ ]([^→]*[^→ ])?/g)].flatMap((part) =>
      letters.slice(part.index, part.index + part[0].length)
        .filter((box, at) => box.width > 0 && part[0][at] !== " ")
        .map((box) => ({ part, x: box.left + box.width / 2, y: box.top + box.height / 2 })));
    boxes.sort((a, b) => (Math.abs(a.y - b.y) > 8 ? a.y - b.y : a.x - b.x));
    return boxes.filter((box, at) => box.part !== boxes[at - 1]?.part).map((box) => box.part[0]);
  });
}

// This runs in the page. It takes one step, once the element for it is there.
async function step(action, selector, value) {
  const find = () => [...document.querySelectorAll(selector)]
    .find((element) => action !== "click" || element.textContent.startsWith(value));
  while (!find()) await new Promise(requestAnimationFrame);
  const element = find();
  if (action === "click") element.click();
  if (action === "choose") element.value = value;
  if (action === "open") {
    const files = new DataTransfer();
    files.items.add(new File([value], "diagram.json"));
    element.files = files.files;
  }

  if (action === "choose" || action === "open") element.dispatchEvent(new Event("change", { bubbles: true }));
  await new Promise(requestAnimationFrame);
}

// This runs in the page. It gives the text of the next file that the page offers.
function catchDownload() {
  const create = URL.createObjectURL;
  window.download = new Promise((resolve) => {
    URL.createObjectURL = (blob) => (resolve(blob.text()), create(blob));
  });
}

// Each factor raises the next, and the last the first. The plan lowers the first to lower the last.
function ring(names) {
  return JSON.stringify({
    title: "Ring",
    factors: names.map((name, id) => ({ id, name, x: id * 200, y: (id % 2) * 200 })),
    arrows: names.map((_, id) => ({ from: id, to: (id + 1) % names.length, sign: "same" })),
    plan: { goal: { factor: names.length - 1, direction: "down" }, moves: [{ factor: 0, setting: "lower" }] },
  });
}

async function checkRing(openTab, names, width = 1280) {
  const tab = await openTab();
  const route = names.flatMap((name) => ["→", name]).slice(1), loop = [...route, "→", names[0]];
  const expectLines = async (place, selector, lines) =>
    assert.deepEqual({ [place]: await tab.run(linesSeen, selector) }, { [place]: lines });

  await tab.send("Emulation.setDeviceMetricsOverride", { width, height: 800, deviceScaleFactor: 1, mobile: false });
  await tab.run(step, "open", "input[type=file]", ring(names));
  await tab.run(step, "click", "h2", "1 feedback loop");
  await expectLines("Loops", ".loop .itinerary", [loop]);

  await tab.run(step, "click", "[role=tab]", "Routes");
  await tab.run(step, "choose", "[aria-label=From]", "0");
  await tab.run(step, "choose", "[aria-label=To]", `${names.length - 1}`);
  await expectLines("Routes", ".route strong", [route]);

  await tab.run(step, "click", "[role=tab]", "Plan");
  await tab.run(step, "click", ".verdict h3", "Helps");
  await expectLines("Plan", ".route strong", [route]);

  await tab.run(catchDownload);
  await tab.run(step, "click", "header button", "Save");
  await tab.run(step, "click", "[role=menuitem]", "Handout");
  const html = await tab.run(() => window.download);
  await tab.send("Page.navigate", { url: "about:blank" });
  const { frameTree } = await tab.send("Page.getFrameTree");
  await tab.send("Page.setDocumentContent", { frameId: frameTree.frame.id, html });
  await expectLines("the handout", "li, p", [route, loop]);
  await tab.close();
}

await withChromium(async (openTab) => {
  await checkRing(openTab, ["Overtime", "إرهاق", "أخطاء", "Backlog"]);
  await checkRing(openTab, ["לחץ", "עייפות", "טעויות"]);
});

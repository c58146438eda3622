#!/usr/bin/env node
// On the screen, each arrow in a loop's or a route's line has to point from cause to effect. This is
// a script because a page test can neither measure part of a text nor open the handout.
import assert from "node:assert/strict";
import { withChromium } from "./support/chromium.mjs";

// Each name reads in its own direction, so these are its letters from left to right.
const reversed = (text) => [...text].reverse().join("");
const spellings = new Map([["לחץ!", reversed("לחץ!")], ["Pay?", "Pay?"]]);

// Names with no direction, with both, that wrap, and with unseen characters that could turn the
// rest of a line. Those can be pasted, or come in a file.
const awkwardNames = [
  ...spellings.keys(),
  "إرهاق",
  "2027",
  "٣٤",
  "(?)",
  "QA עומס",
  "עומס QA",
  "حلقة الإرهاق والعمل الإضافي في نهاية كل شهر من السنة",
  "\u202eoverride",
  "Mark\u200f",
  "פתוח\u2067",
  "\u2069סגור",
  "a\u001cפסקה",
];

// This runs in the page. It gives each line that has an arrow, as its names and arrows in the order
// that they're seen: from left to right, and then down. Each comes with its letters in that order.
function linesSeen(selector) {
  return [...document.querySelectorAll(selector)].filter((line) => line.textContent.includes("→")).map((line) => {
    const letters = [], walker = document.createTreeWalker(line, NodeFilter.SHOW_TEXT);
    while (walker.nextNode()) {
      for (let at = 0; at < walker.currentNode.length; at++) {
        const range = new Range();
        range.setStart(walker.currentNode, at);
        range.setEnd(walker.currentNode, at + 1);
        letters.push(range.getBoundingClientRect());
      }
    }

    // The handout ends a route with its verdict, as in " (Helps · 2 arrows)".
    const text = line.textContent.replace(/ \(\w+ · [^()]*\)$/, "");
    const boxes = [...text.matchAll(/→|[^→ ]([^→]*[^→ ])?/g)].flatMap((part) =>
      letters.slice(part.index, part.index + part[0].length)
        .map((box, at) => ({ part, letter: part[0][at], x: box.x + box.width / 2, y: box.y + box.height / 2, width: box.width }))
        .filter((box) => box.width > 0 && box.letter !== " "));
    boxes.sort((a, b) => (Math.abs(a.y - b.y) > 8 ? a.y - b.y : a.x - b.x));
    return boxes.filter((box, at) => box.part !== boxes[at - 1]?.part).map(({ part }) => ({
      text: part[0],
      letters: boxes.filter((box) => box.part === part).map((box) => box.letter).join(""),
    }));
  });
}

// This runs in the page. It takes one step, once the element for it is there.
async function step(action, selector, value) {
  const find = () => [...document.querySelectorAll(selector)]
    .find((element) => action !== "click" || element.textContent.startsWith(value));
  while (!find()) await new Promise(requestAnimationFrame);
  const element = find();
  if (action === "click") element.click();
  if (action === "choose") element.value = value;
  if (action === "open") {
    const files = new DataTransfer();
    files.items.add(new File([value], "diagram.json"));
    element.files = files.files;
  }

  if (action === "choose" || action === "open") element.dispatchEvent(new Event("change", { bubbles: true }));
  await new Promise(requestAnimationFrame);
}

// This runs in the page. It gives the text of the next file that the page offers.
function catchDownload() {
  const create = URL.createObjectURL;
  window.download = new Promise((resolve) => {
    URL.createObjectURL = (blob) => (resolve(blob.text()), create(blob));
  });
}

// Each factor raises the next, and the last the first. The plan lowers the first to lower the last.
function ring(names) {
  return JSON.stringify({
    title: "Ring",
    factors: names.map((name, id) => ({ id, name, x: id * 200, y: (id % 2) * 200 })),
    arrows: names.map((_, id) => ({ from: id, to: (id + 1) % names.length, sign: "same" })),
    plan: { goal: { factor: names.length - 1, direction: "down" }, moves: [{ factor: 0, setting: "lower" }] },
  });
}

async function checkRing(openTab, names, width = 1280) {
  const tab = await openTab();
  const route = names.flatMap((name) => ["→", name]).slice(1), loop = [...route, "→", names[0]];
  const expectLines = async (place, selector, lines) => {
    const seen = await tab.run(linesSeen, selector);
    assert.deepEqual({ [place]: seen.map((line) => line.map((part) => part.text)) }, { [place]: lines });
    for (const { text, letters } of seen.flat()) {
      if (spellings.has(text)) assert.equal(letters, spellings.get(text), `${text} in ${place}`);
    }
  };

  await tab.send("Emulation.setDeviceMetricsOverride", { width, height: 800, deviceScaleFactor: 1, mobile: false });
  await tab.run(step, "open", "input[type=file]", ring(names));
  await tab.run(step, "click", "h2", "1 feedback loop");
  await expectLines("Loops", ".loop .itinerary", [loop]);

  await tab.run(step, "click", "[role=tab]", "Routes");
  await tab.run(step, "choose", "[aria-label=From]", "0");
  await tab.run(step, "choose", "[aria-label=To]", `${names.length - 1}`);
  await expectLines("Routes", ".route strong", [route]);

  await tab.run(step, "click", "[role=tab]", "Plan");
  await tab.run(step, "click", ".verdict h3", "Helps");
  await expectLines("Plan", ".route strong", [route]);

  await tab.run(catchDownload);
  await tab.run(step, "click", "header button", "Save");
  await tab.run(step, "click", "[role=menuitem]", "Handout");
  const html = await tab.run(() => window.download);
  await tab.send("Page.navigate", { url: "about:blank" });
  const { frameTree } = await tab.send("Page.getFrameTree");
  await tab.send("Page.setDocumentContent", { frameId: frameTree.frame.id, html });
  await expectLines("the handout", "li, p", [route, loop]);
  await tab.close();
}

await withChromium(async (openTab) => {
  await checkRing(openTab, ["Overtime", "إرهاق", "أخطاء", "Backlog"]);
  await checkRing(openTab, ["לחץ", "עייפות", "טעויות"]);

  // Each step through the list gives a name other neighbors.
  for (let first = 0; first < awkwardNames.length; first++) {
    for (const [stride, width] of [[1, 1280], [5, 360]]) {
      const names = [0, 1, 2, 3, 4].map((at) => awkwardNames[(first + at * stride) % awkwardNames.length]);
      await checkRing(openTab, names, width);
    }
  }
});

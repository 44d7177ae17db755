// Checks that the garden fits a window, whichever caption it's showing. site/src/layout.tests says
// what the page tests add to this.
import { deepEqual } from "node:assert/strict";
import { withTab } from "./chromium.mjs";

export function checkGardens({ fontSize }) {
  return withTab(async tab => {
    const [captions, windows, faults] = [await collectCaptions(tab), await crowdedWindows(tab, fontSize), []];
    for (const [party, hasRival] of [["tea", true], ["supper", true], ["wedding", true], ["wedding", false]]) {
      await tab.open(`?party=${party}&seed=1&rival=${hasRival}`);
      await keepPicturesUp(tab);
      await tab.click("Elsa");  // These two sit just below the top bar.
      await tab.click("Ada");

      // The top bar is at its widest in a very long evening.
      await tab.run(() => {
        [...document.querySelectorAll("header span")].find(it => it.textContent === "1 turn").textContent = "888 turns";
      });

      // A caption has the same room at any party, so they're all tried at just one.
      for (const size of windows) {
        await tab.setWindow(size);
        for (const fault of await tab.run(findFaults, party === "tea" ? captions : [])) {
          faults.push(`${party}, ${JSON.stringify(size)}: ${fault}`);
        }
      }
    }

    deepEqual(faults, []);
  });
}

// Returns the markup of every kind of caption, with the longest name, thing and lines of chat.
// They're collected by playing, so a new kind is included without being listed here.
async function collectCaptions(tab) {
  const seen = new Set();

  // Between them, these three seeds deal all ten things.
  for (const [query, isUnhurried] of [["seed=1", false], ["seed=2&rival=true", false], ["seed=4&rival=true", true]]) {
    await tab.setWindow({ width: 1280, height: 800 });
    await tab.open(`?party=wedding&${query}`);
    if (isUnhurried) await keepPicturesUp(tab);
    for (const caption of await tab.run(playAndWatch)) seen.add(caption);
  }

  const all = [...seen].join(" ");
  const found = pattern => [...new Set(all.match(pattern))].sort((a, b) => b.length - a.length);
  const [names, things] = [found(/\w+(?= offers \w+ and)/g), found(/(?<=offers )\w+(?= and)/g)];
  const [boasts, longings] = [found(/(?<=“)[^.]+\./g), found(/(?<=\. )[^.]+\.(?=”)/g)];
  const counts = [names, things, boasts, longings].map(list => list.length).join();
  if (counts !== "18,10,10,10") throw Error(`Not everything was heard: ${counts}`);

  const anyOf = words => RegExp(`\\b(${words.join("|")})\\b`, "g");
  const quotes = boasts.slice(0, 4).flatMap(boast => longings.slice(0, 4).map(it => `“${boast} ${it}”`));
  const kinds = new Set([...seen].map(caption => caption
    .replace(/“.*”/, "“”")
    .replace(anyOf(names), names[0])
    .replace(anyOf(things), things[0])
    .replace(/\d+ turns/, "888 turns")));

  return [...kinds].flatMap(kind => kind.includes("“”") ? quotes.map(quote => kind.replace("“”", quote)) : kind);
}

// Tries the first single guest with each of the others in turn, and turns the window now and then.
async function playAndWatch() {
  const seen = new Set(), footer = document.querySelector("footer");
  const watch = async frames => {
    await passFrames(frames);
    seen.add(footer.innerHTML.replace(/<div[^>]*time-left.*/, ""));
  };

  await watch(0);
  for (let round = 0; !footer.querySelector(".primary"); round++) {
    const singles = document.querySelectorAll(".pick[aria-disabled=false]");
    const isYours = !/Winnie's turn/.test(document.querySelector("header").textContent);
    if (isYours) singles[document.querySelector(".bubble") ? round % singles.length : 0].click();
    await watch(0);
    await watch(9);
    if (round % 2 && round < 40) {
      // The page only asks these two for its shape.
      [window.innerWidth, window.innerHeight] = [innerHeight, innerWidth];
      dispatchEvent(new Event("resize"));
      await watch(0);
      await watch(16);
    }
  }

  return [...seen];
}

// README.md says that the game fits these windows, and any that's larger.
const smallest = [
  { width: 320, height: 454 }, { width: 412, height: 430 },
  { width: 568, height: 320 }, { width: 640, height: 280 },
];

// Returns those windows, and each larger one that's the first or the last to have some layout.
// A layout is most crowded at its edges, which are read from the page's own media queries.
export async function crowdedWindows(tab, fontSize) {
  const styles = (await tab.texts("style")).join("");
  const sizes = (side, ...more) =>
    [...new Set([...smallest.map(it => it[side]), ...readEdges(styles, side, fontSize), ...more])];

  return sizes("width", 1366)
    .flatMap(width => sizes("height", 650, 1024).map(height => ({ width, height, fontSize, isTouch: width < 1366 })))
    .filter(it => smallest.some(least => it.width >= least.width && it.height >= least.height))
    .sort((a, b) => a.width / a.height - b.width / b.height);  // So the tables are moved only once.
}

// Returns the pixel on each side of every limit on the "width" or the "height", however it's written.
function readEdges(styles, side, fontSize) {
  const limits = (...forms) => forms
    .flatMap(form => [...styles.matchAll(RegExp(form.replace("#", "([\\d.]+)(px|r?em)"), "g"))])
    .map(([, length, unit]) => length * (unit === "px" ? 1 : fontSize));

  const lasts = limits(`max-${side}: *#`, `${side} *(?:<=|>) *#`, `# *(?:<|>=) *${side}`).map(Math.floor);
  const firsts = limits(`\\(min-${side}: *#`, `${side} *(?:>=|<) *#`, `# *(?:>|<=) *${side}`).map(Math.ceil);
  return [...lasts.flatMap(it => [it, it + 1]), ...firsts.flatMap(it => [it - 1, it])];
}

async function keepPicturesUp(tab) {
  for (const label of ["Help and settings", "Keep the pictures up until my next pick", "Back to the party"]) {
    await tab.click(label);
  }
}

// Runs in the page. It puts each caption in place of the real one, and returns what's wrong.
export function findFaults(captions) {
  const faults = new Map(), report = (fault, example = "") => faults.set(fault, fault + example);
  const boxes = (selector, within = document) =>
    [...within.querySelectorAll(selector)].map(it => it.getBoundingClientRect());
  const isWithin = (a, b) => a.left > b.left - 0.1 && a.right < b.right + 0.1 && a.top > b.top - 0.1 && a.bottom < b.bottom + 0.1;
  const overlaps = (a, b) => a.left < b.right - 0.1 && b.left < a.right - 0.1 && a.top < b.bottom - 0.1 && b.top < a.bottom - 0.1;
  const lines = element => {
    const range = new Range();
    range.selectNodeContents(element);
    return range.getBoundingClientRect();
  };

  const page = document.documentElement, sight = new DOMRect(0, 0, page.clientWidth, page.clientHeight);
  if (page.scrollWidth > page.clientWidth || page.scrollHeight > page.clientHeight) report("it scrolls");
  for (const pill of document.querySelectorAll(".pill")) {
    const box = pill.getBoundingClientRect();
    if (!isWithin(box, sight)) report("the top bar is cut off");
    if (boxes("a, button, span, strong", pill).some(part => !isWithin(part, box))) report("the top bar spills");
    if (boxes(".pick, .picture, .winnie .head ellipse").some(it => overlaps(it, box))) report("the top bar hides someone");
  }

  if (boxes(".pick, .picture").some(it => !isWithin(it, sight))) report("a guest is out of sight");

  const real = document.querySelector("footer"), footer = real.cloneNode();
  const [place, room] = [real.getBoundingClientRect(), boxes(".room")[0]];
  if (!isWithin(place, sight)) report("the caption is out of sight");
  if (overlaps(place, room)) report("the caption hides the garden");

  const [skips, aunts, showing] = [[], [], real.innerHTML];
  real.replaceWith(footer);
  for (const caption of [showing, ...captions]) {
    footer.innerHTML = caption;
    const words = [...footer.querySelectorAll("p")].map(lines), buttons = boxes("button", footer);
    const [box, says] = [footer.getBoundingClientRect(), `: ${footer.textContent}`];
    if ([...words, ...buttons].some(it => !isWithin(it, box))) report("the caption is cut off", says);
    if (buttons.some(button => words.some(it => overlaps(it, button)))) report("a button hides words", says);
    if (!isWithin(box, place) || !isWithin(place, box)) report("the guests shift", says);
    skips.push(...boxes(".skip", footer));
    aunts.push(...boxes(".primary", footer));
  }

  footer.replaceWith(real);

  // README.md lets these two buttons share a place, but only in the smallest windows.
  const isShared = skips.some(skip => aunts.some(it => overlaps(it, skip)));
  if (isShared && (innerWidth >= 540 || innerHeight > 480)) report("the aunt's button is under the skip");
  return [...faults.values()];
}

// Reads what's on each sheet of a PDF that Chromium made. It knows no more of the format than that
// needs. Lengths are in points, and an area is { left, bottom, right, top }.
import { inflateSync } from "node:zlib";

const place = ([a, b, c, d, e, f], x, y) => ({ x: a * x + c * y + e, y: b * x + d * y + f });

function compose(outer, [a, b, c, d, e, f]) {
  const [origin, across, up] = [place(outer, e, f), place(outer, e + a, f + b), place(outer, e + c, f + d)];
  return [across.x - origin.x, across.y - origin.y, up.x - origin.x, up.y - origin.y, origin.x, origin.y];
}

function around(points) {
  const [xs, ys] = [points.map((it) => it.x), points.map((it) => it.y)];
  return { left: Math.min(...xs), bottom: Math.min(...ys), right: Math.max(...xs), top: Math.max(...ys) };
}

const shared = (a, b) => ({
  left: Math.max(a.left, b.left), bottom: Math.max(a.bottom, b.bottom),
  right: Math.min(a.right, b.right), top: Math.min(a.top, b.top),
});

// Chromium rounds edges to a pixel, which is 0.75 pt.
const slack = 0.76;

export const contains = (outer, inner) =>
  inner.left > outer.left - slack && inner.right < outer.right + slack
  && inner.bottom > outer.bottom - slack && inner.top < outer.top + slack;

export function overlaps(a, b) {
  const both = shared(a, b);
  return both.right - both.left > slack && both.top - both.bottom > slack;
}

function areaIn(object, field) {
  const [left, bottom, right, top] = object.match(new RegExp(`/${field} \\[(.*?)\\]`))[1].split(" ").map(Number);
  return { left, bottom, right, top };
}

function unpack(object) {
  const stream = object.match(/stream\n(.*)\nendstream/s)[1];
  return object.includes("/FlateDecode") ? inflateSync(Buffer.from(stream, "latin1")).toString("latin1") : stream;
}

class Pdf {
  constructor(bytes) {
    const found = bytes.toString("latin1").matchAll(/(\d+) 0 obj\n(.*?)\nendobj/gs);
    this.objects = new Map([...found].map(([, number, body]) => [number, body]));
  }

  // The objects that one of an object's fields refers to.
  follow(object, field) {
    const value = object.match(new RegExp(`/${field} (\\[.*?\\]|\\d+ 0 R)`, "s"))?.[1] ?? "";
    return [...value.matchAll(/(\d+) 0 R/g)].map(([, number]) => this.objects.get(number));
  }

  pages(node = [...this.objects.values()].find((it) => it.startsWith("<</Type /Catalog"))) {
    if (node.startsWith("<</Type /Page\n")) return [node];
    return this.follow(node, "(?:Pages|Kids)").flatMap((it) => this.pages(it));
  }

  // Which letters each of a font's glyphs stands for.
  letters(owner, font) {
    const table = unpack(this.follow(this.follow(owner, font)[0], "ToUnicode")[0]).split("endcodespacerange")[1];
    const letters = new Map();
    for (const [, ...hex] of table.matchAll(/<(\w+)> (?:<(\w+)> )?<(\w+)>/g)) {
      const [first, last] = [parseInt(hex[0], 16), parseInt(hex[1] ?? hex[0], 16)];
      for (let glyph = first; glyph <= last; glyph++) {
        letters.set(glyph, String.fromCharCode(...hex[2].match(/.{4}/g).map((it) => parseInt(it, 16) + glyph - first)));
      }
    }

    return letters;
  }
}

// Adds what a page or a group within it draws to `sheet`.
function draw(pdf, owner, commands, state, sheet) {
  const saved = [], fonts = {};
  const at = (x, y) => place(state.matrix, x, y);
  let points = [], glyphs, cursor, font, size, ligature;
  for (const line of commands.replaceAll(" Td ", " Td\n").split("\n")) {
    const words = line.split(" "), n = words.map(Number), name = words[0].slice(1);
    if (line.includes("/ActualText")) ligature = line.match(/ActualText \((.*)\)/)?.[1];
    switch (words.at(-1)) {
      case "q": saved.push({ ...state }); break;
      case "Q": state = saved.pop(); break;
      case "cm": state.matrix = compose(state.matrix, n); break;
      case "rg": state.color = n.slice(-4, -1); break;
      case "gs": state.opacity = Number(pdf.follow(owner, name)[0].match(/\/ca (\S+)/)?.[1] ?? 1); break;
      case "m": case "l": case "c": points.push(at(...n.slice(-3, -1))); break;
      case "re": points.push(at(n[0], n[1]), at(n[0] + n[2], n[1] + n[3])); break;
      case "n": state.clip = shared(state.clip, around(points)); points = []; break;
      case "S": case "f": case "f*": {
        const isWhole = contains(state.clip, around(points));
        if (state.opacity > 0.5) sheet.paths.push({ points, color: state.color, isWhole });
        points = [];
        break;
      }
      case "Do": {
        const [group] = pdf.follow(owner, name);
        if (state.opacity > 0.5 && group.includes("/Subtype /Form")) draw(pdf, group, unpack(group), { ...state }, sheet);
        break;
      }
      case "BT": glyphs = []; break;
      case "Tf": [font, size] = [fonts[name] ??= pdf.letters(owner, name), n[1]]; break;
      case "Tm": cursor = compose(state.matrix, n); break;
      case "Td": cursor = compose(cursor, [1, 0, 0, 1, n[0], n[1]]); break;
      case "Tj": {
        const text = ligature ?? line.match(/\w{4}/g).map((hex) => font.get(parseInt(hex, 16))).join("");
        // The glyphs' shapes aren't read, so each is taken to be narrow and of a capital's height.
        glyphs.push({ text, corners: [place(cursor, 0, 0), place(cursor, size * 0.25 * text.length, size * 0.7)] });
        ligature = undefined;
        break;
      }
      case "ET": {
        const area = around(glyphs.flatMap((it) => it.corners));
        const text = glyphs.map((it) => it.text).join("").trim();
        sheet.texts.push({ text, ...area, size: size * Math.abs(cursor[3]), isWhole: contains(state.clip, area) });
      }
    }
  }
}

function readSheet(pdf, page) {
  const links = pdf.follow(page, "Annots").map((it) => ({
    system: new URL(it.match(/\/URI \((.*)\)/)[1]).searchParams.get("system"),
    ...areaIn(it, "Rect"),
  }));

  const sheet = { texts: [], paths: [], links: links.filter((it) => it.system !== null) };
  const state = { matrix: [1, 0, 0, 1, 0, 0], clip: areaIn(page, "MediaBox"), opacity: 1 };
  draw(pdf, page, unpack(pdf.follow(page, "Contents")[0]), state, sheet);
  return sheet;
}

// Each sheet has its runs of text, its paths and its links to systems. Faded paths and groups are
// left out. A path may be stroked or filled, as a dashed line is.
export function sheetsOf(bytes) {
  const pdf = new Pdf(bytes);
  return pdf.pages().map((page) => readSheet(pdf, page));
}

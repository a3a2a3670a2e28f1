// Reads the text and colors on each page of a PDF. It knows only the few forms that Chromium writes.
import { inflateSync } from "node:zlib";

function objectsOf(pdf) {
  const text = pdf.toString("latin1"), objects = new Map();
  for (const found of text.matchAll(/^(\d+) 0 obj\n(.*?)(endobj| stream\n)/gms)) {
    const [whole, id, head] = found, start = found.index + whole.length;
    const stream = () => inflateSync(pdf.subarray(start)).toString("latin1");
    objects.set(id, { head, stream });
  }
  return objects;
}

// Maps each of a font's glyph numbers to the letters that it stands for.
function lettersOf(font, objects) {
  const map = objects.get(font.head.match(/\/ToUnicode (\d+)/)[1]).stream(), letters = new Map();
  const rows = map.slice(map.indexOf("endcodespacerange"));
  for (const [, first, last = first, code] of rows.matchAll(/^<(\w+)>(?: <(\w+)>)? <(\w+)>$/gm)) {
    const [from, to] = [parseInt(first, 16), parseInt(last, 16)];
    for (let glyph = from; glyph <= to; glyph++) {
      const units = code.match(/..../g).map(unit => parseInt(unit, 16) + glyph - from);
      letters.set(glyph, String.fromCharCode(...units));
    }
  }

  const glyphs = font.head.includes("/Type0") ? /..../g : /../g;
  return hex => hex.match(glyphs).map(glyph => letters.get(parseInt(glyph, 16))).join("");
}

// A ligature or a tabular figure has no letter in its font, so a span says what it stands for.
const operations = /\/(\w+) [\d.]+ Tf|<(\w+)> Tj|\/ActualText (?:\((.*?)\)|<FEFF(\w+)>)|(EMC)/g;

function readPage(page, objects) {
  const fonts = new Map([...page.head.matchAll(/\/(F\d+) (\d+) 0 R/g)]
    .map(([, name, id]) => [name, lettersOf(objects.get(id), objects)]));
  const content = objects.get(page.head.match(/\/Contents (\d+)/)[1]).stream();
  let text = "", decode, isInSpan = false;
  for (const [, font, glyphs, plain, wide, end] of content.matchAll(operations)) {
    if (font) decode = fonts.get(font);
    else if (glyphs) text += isInSpan ? "" : decode(glyphs);
    else if (end) isInSpan = false;
    else {
      text += plain ?? Buffer.from(wide, "hex").swap16().toString("utf16le");
      isInSpan = true;
    }
  }
  return { text: text.normalize("NFKC"), inks: new Set(content.match(/([\d.]+ ){3}rg/g)) };
}

export function pagesOf(pdf) {
  const objects = objectsOf(pdf);
  return [...objects.values()]
    .filter(object => /\/Type \/Page\b/.test(object.head))
    .map(page => readPage(page, objects));
}

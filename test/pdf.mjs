// Reads back what's drawn in a PDF. It only knows as much of the format as Chromium uses.
import { inflateSync } from "node:zlib";

const everywhere = { left: -Infinity, top: -Infinity, right: Infinity, bottom: Infinity };

// Each mark is a "text", a "fill" or a "stroke", with its sheet's number and the box that shows, in
// CSS pixels from the top left. `isCut` says that some of its height doesn't show.
export function marksIn(pdf) {
  const source = pdf.toString("latin1");
  const objects = new Map(
    [...source.matchAll(/(\d+) 0 obj\n(.*?)\nendobj/gs)].map(([, id, body]) => [id, body]),
  );

  const linked = (object, name) => objects.get(object.match(`/${name} (\\d+) 0 R`)[1]);
  const sheetsIn = (node) => node.includes("/Kids")
    ? node.match(/\/Kids \[(.*?)\]/s)[1].match(/\d+(?= 0 R)/g).flatMap((id) => sheetsIn(objects.get(id)))
    : [node];

  const catalog = [...objects.values()].find((it) => it.includes("/Type /Catalog"));
  const marks = [], fonts = new Map();
  for (const [sheet, object] of sheetsIn(linked(catalog, "Pages")).entries()) {
    const height = Number(object.match(/\/MediaBox \[0 0 \S+ (\S+)\]/)[1]) * 4 / 3;
    const start = { matrix: [4 / 3, 0, 0, -4 / 3, 0, height], clip: everywhere, lineWidth: 1 };
    draw(linked(object, "Contents"), object, start, sheet);
  }

  return marks;

  function draw(content, resources, state, sheet) {
    const saved = [];
    let operands = [], points = [], run;

    const trace = (numbers) => {
      for (let at = 0; at < numbers.length; at += 2) {
        points.push(moved(numbers.slice(at, at + 2), state.matrix));
      }
    };

    const paint = (mark, spread = 0) => {
      const whole = boxOf(points, spread), box = common(whole, state.clip);
      const isCut = box.bottom - box.top < whole.bottom - whole.top - 0.5;
      if (box.left < box.right && box.top < box.bottom) marks.push({ ...mark, ...box, sheet, isCut });
      points = [];
    };

    for (const token of streamOf(content).replace(/<<.*?>>\s*BDC/gs, "BDC").match(/\S+/g) ?? []) {
      if (!/^[a-z]/i.test(token)) {
        operands.push(token);
        continue;
      }

      const numbers = operands.map(Number), [x, y, width, height] = numbers;
      const resource = () => linked(resources, operands[0].slice(1));
      switch (token) {
        case "q": saved.push({ ...state }); break;
        case "Q": state = saved.pop(); break;
        case "cm": state.matrix = times(numbers, state.matrix); break;
        case "rg": state.color = numbers.map((it) => Math.round(it * 255)).join(); break;
        case "gs": state.lineWidth = Number(resource().match(/\/LW (\S+)/)?.[1] ?? 1); break;
        case "m": case "l": case "c": trace(numbers); break;
        case "re": trace([x, y, x + width, y + height]); break;
        case "W": case "W*": state.clip = common(state.clip, boxOf(points, 0)); break;
        case "n": points = []; break;
        case "f": case "f*": paint({ kind: "fill", color: state.color }); break;
        case "S": paint({ kind: "stroke", color: state.color }, state.lineWidth / 2); break;
        case "Do": draw(resource(), resource(), { ...state }, sheet); break;
        case "BT": run = { text: "" }; break;
        case "Tf": [run.letters, run.size] = [lettersOf(resource()), y]; break;
        case "Tm": trace([numbers[4], numbers[5], numbers[4] + run.size, numbers[5] - run.size * 0.7]); break;
        case "Tj": run.text += operands[0].match(/\w{4}/g).map((it) => run.letters.get(parseInt(it, 16))).join(""); break;
        case "ET": paint({ kind: "text", text: run.text }); break;
      }

      operands = [];
    }
  }

  // The letter that each of a font's glyphs stands for.
  function lettersOf(font) {
    if (fonts.has(font)) return fonts.get(font);
    const letters = new Map(), table = streamOf(linked(font, "ToUnicode")).split("endcodespacerange")[1];
    for (const line of table.match(/^<.*/gm)) {
      const codes = line.match(/(?<=<)\w{4}/g).map((it) => parseInt(it, 16));
      for (let glyph = codes[0]; glyph <= codes.at(-2); glyph++) {
        letters.set(glyph, String.fromCharCode(codes.at(-1) + glyph - codes[0]));
      }
    }

    return fonts.set(font, letters).get(font);
  }
}

function streamOf(object) {
  const bytes = object.slice(object.indexOf("stream\n") + 7, object.lastIndexOf("\nendstream"));
  return object.includes("/FlateDecode") ? inflateSync(Buffer.from(bytes, "latin1")).toString("latin1") : bytes;
}

function moved([x, y], [a, b, c, d, e, f]) {
  return [a * x + c * y + e, b * x + d * y + f];
}

function times([a, b, c, d, e, f], outer) {
  const turn = [...outer.slice(0, 4), 0, 0];
  return [...moved([a, b], turn), ...moved([c, d], turn), ...moved([e, f], outer)];
}

function boxOf(points, spread) {
  const [xs, ys] = [0, 1].map((axis) => points.map((point) => point[axis]));
  return {
    left: Math.min(...xs) - spread, top: Math.min(...ys) - spread,
    right: Math.max(...xs) + spread, bottom: Math.max(...ys) + spread,
  };
}

function common(a, b) {
  return {
    left: Math.max(a.left, b.left), top: Math.max(a.top, b.top),
    right: Math.min(a.right, b.right), bottom: Math.min(a.bottom, b.bottom),
  };
}

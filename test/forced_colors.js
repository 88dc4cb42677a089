// forced_colors.py runs this in the page, to compare screenshots of it.

// Takes a screenshot of the page as it is now. Notes the pixels of each picture in it, and the
// contrast of each run of words and each symbol, since a theme may give those any color.
async function survey(base64) {
  const bytes = Uint8Array.from(atob(base64), letter => letter.charCodeAt(0));
  const image = await createImageBitmap(new Blob([bytes]));
  const canvas = new OffscreenCanvas(image.width, image.height).getContext("2d");
  canvas.drawImage(image, 0, 0);

  // The edge is left out, since a corner or a border shows what's behind it.
  const crop = (box, edge) => canvas.getImageData(
    Math.round(box.x) + edge, Math.round(box.y) + edge, box.width - 2 * edge, box.height - 2 * edge
  ).data;

  const pictures = new Map(), contrasts = new Map();
  const walker = document.createTreeWalker(document.querySelector("dialog[open]") ?? document.body);
  while (walker.nextNode()) {
    const node = walker.currentNode, range = new Range();
    if (node.parentElement.closest("svg, :disabled, .sr-only")) continue;
    range.selectNode(node);
    const box = (node instanceof Element ? node : range).getBoundingClientRect();
    if (box.width < 4 || box.height < 4) continue;
    if (node.nodeName == "svg" && !isSymbol(node)) {
      pictures.set(node, crop(box, 3));
    } else if (node.nodeName == "svg" || (node.nodeName == "#text" && node.data.trim())) {
      contrasts.set(node, contrast(crop(box, 1)));
    }
  }

  return { pictures, contrasts };
}

// Whether it's drawn in nothing but the color of text.
function isSymbol(svg) {
  const paints = ["none", getComputedStyle(svg).color];
  return [...svg.querySelectorAll(":not(g)")].map(shape => getComputedStyle(shape))
    .every(style => paints.includes(style.fill) && paints.includes(style.stroke));
}

// WCAG's ratio, between the lightest pixel and the darkest.
function contrast(pixels) {
  const linear = level => level <= 10 ? level / 3295 : ((level / 255 + 0.055) / 1.055) ** 2.4;
  let lightest = 0, darkest = 1;
  for (let at = 0; at < pixels.length; at += 4) {
    const [red, green, blue] = [0, 1, 2].map(channel => linear(pixels[at + channel]));
    const luminance = 0.2126 * red + 0.7152 * green + 0.0722 * blue;
    lightest = Math.max(lightest, luminance);
    darkest = Math.min(darkest, luminance);
  }

  return (lightest + 0.05) / (darkest + 0.05);
}

// A difference this small, out of 255, can hardly be seen.
const tolerance = 24;

// A theme's borders move a picture a little, and then the odd pixel on a curve is shaded otherwise.
const strayLevels = 3;

// WCAG's level AA. Words that have less in ordinary colors need only as much as they have there.
const enoughContrast = 4.5;

function faults(ordinary, forced) {
  const found = new Set();
  for (const [svg, wanted] of ordinary.pictures) {
    const pixels = forced.pictures.get(svg);
    const changed = wanted.filter((level, at) => !(Math.abs(level - pixels?.[at]) <= tolerance));
    if (changed.length > strayLevels) {
      found.add(`the picture in ${describe(svg.parentElement)} has changed`);
    }
  }

  for (const [node, ratio] of forced.contrasts) {
    if (ratio < Math.min(enoughContrast, ordinary.contrasts.get(node) ?? Infinity)) {
      found.add(`${describe(node.parentElement)} has a contrast of only ${ratio.toFixed(1)}`);
    }
  }

  if (forced.contrasts.size == 0) found.add("no words were found");
  return [...found];
}

function describe(element) {
  const named = element.closest("[class]");
  return `.${named.classList[0]} "${element.textContent.trim().slice(0, 24)}"`;
}

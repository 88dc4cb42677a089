// forced_colors.py runs this in the page, to compare screenshots of it.

// Notes the pixels of each picture in a screenshot of the page as it is now.
async function survey(base64) {
  const bytes = Uint8Array.from(atob(base64), letter => letter.charCodeAt(0));
  const image = await createImageBitmap(new Blob([bytes]));
  const canvas = new OffscreenCanvas(image.width, image.height).getContext("2d");
  canvas.drawImage(image, 0, 0);

  // The edge is left out, since a corner or a border shows what's behind it.
  const crop = (box, edge) => canvas.getImageData(
    Math.round(box.x) + edge, Math.round(box.y) + edge, box.width - 2 * edge, box.height - 2 * edge
  ).data;

  const pictures = new Map();
  for (const svg of document.querySelectorAll(".graph-paper svg")) {
    pictures.set(svg, crop(svg.getBoundingClientRect(), 3));
  }

  return { pictures };
}

// A difference this small, out of 255, can hardly be seen.
const tolerance = 24;

function faults(ordinary, forced) {
  const found = [];
  for (const [svg, pixels] of forced.pictures) {
    const wanted = ordinary.pictures.get(svg);
    if (pixels.some((level, at) => !(Math.abs(level - wanted[at]) <= tolerance))) {
      found.push(`the picture in ${describe(svg.parentElement)} has changed`);
    }
  }

  return found;
}

function describe(element) {
  const named = element.closest("[class]");
  return `.${named.classList[0]} "${element.textContent.trim().slice(0, 24)}"`;
}

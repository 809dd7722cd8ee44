#!/usr/bin/env python3
"""Checks that the circles' tones look different, and that names can be read on them.

A page test can't see colors, so this has Chromium paint them from the built site's styles.
"""
import itertools, json, math, os, pathlib, re, shutil, subprocess, sys, tempfile

TONES = range(17)  # Sixteen circles, and the gray of a guest who is in none.
LEAST_DISTANCE = 0.03  # In Oklab, where 0.02 can only just be noticed.
LEAST_CONTRAST = 4.5  # WCAG's minimum for text.

PAINT = """
const canvas = document.createElement("canvas").getContext("2d")
function painted(color) {
  canvas.clearRect(0, 0, 1, 1)
  canvas.fillStyle = color
  canvas.fillRect(0, 0, 1, 1)
  return [...canvas.getImageData(0, 0, 1, 1).data]
}
const colors = [...document.querySelectorAll("p")].map(getComputedStyle)
  .map(style => [painted(style.backgroundColor), painted(style.color)])
document.body.innerHTML = `<output>${JSON.stringify(colors)}</` + "output>"
"""


def fills_and_inks(scheme):
    index = pathlib.Path(os.environ["SITE"], "index.html").read_text()
    styles = "".join(re.findall(r"<style.*?</style>", index, re.S))
    style = f"color-scheme: {scheme}; background: var(--tone-fill); color: var(--tone-ink)"
    swatches = "".join(f'<p class="tone-{tone}" style="{style}"></p>' for tone in TONES)
    chromium = os.environ.get("CHROME_PATH") or shutil.which("chromium") or "google-chrome"
    with tempfile.TemporaryDirectory(ignore_cleanup_errors=True) as folder:
        page = pathlib.Path(folder, "swatches.html")
        page.write_text(f"<!doctype html>{styles}<body>{swatches}<script>{PAINT}</script>")
        flags = ["--headless", "--no-sandbox", f"--user-data-dir={folder}/profile", "--dump-dom"]
        shown = subprocess.run(
            [chromium, *flags, page.as_uri()],
            capture_output=True, text=True, check=True, timeout=120,
        )
    return json.loads(re.search(r"<output>(.*?)</output>", shown.stdout)[1])


def linear(color):
    channels = [channel / 255 for channel in color[:3]]
    return [c / 12.92 if c <= 0.04045 else ((c + 0.055) / 1.055) ** 2.4 for c in channels]


def times(matrix, vector):
    return [sum(a * b for a, b in zip(row, vector)) for row in matrix]


def oklab(color):
    to_cones = [[0.4122, 0.5363, 0.0514], [0.2119, 0.6807, 0.1074], [0.0883, 0.2817, 0.6300]]
    to_lab = [[0.2105, 0.7936, -0.0041], [1.9780, -2.4286, 0.4506], [0.0259, 0.7828, -0.8087]]
    return times(to_lab, [cone ** (1 / 3) for cone in times(to_cones, linear(color))])


def contrast(one, other):
    lights = [times([[0.2126, 0.7152, 0.0722]], linear(color))[0] + 0.05 for color in (one, other)]
    return max(lights) / min(lights)


def faults(scheme):
    colors = fills_and_inks(scheme)
    for tone, (fill, ink) in zip(TONES, colors, strict=True):
        if fill[3] != 255:
            yield f"tone {tone} has no color in {scheme} mode"
        elif contrast(fill, ink) < LEAST_CONTRAST:
            yield f"names are hard to read on tone {tone} in {scheme} mode"

    fills = {tone: oklab(fill) for tone, (fill, _) in zip(TONES, colors) if fill[3] == 255}
    for one, other in itertools.combinations(fills, 2):
        distance = math.dist(fills[one], fills[other])
        if distance < LEAST_DISTANCE:
            yield f"tones {one} and {other} look alike in {scheme} mode, at {distance:.3f} apart"


sys.exit("\n".join([*faults("light"), *faults("dark")]) or 0)

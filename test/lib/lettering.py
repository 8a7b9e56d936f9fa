"""Measures the contrast of the title and the hint, from screenshots that `stet eval` takes.

A page test can read a canvas's own pixels, but not those of the text that lies over it.
"""
import re
import shutil
import struct
import subprocess
import sys
import tempfile
import zlib
from contextlib import contextmanager
from pathlib import Path

LEAST_CONTRAST = 4.5

# Over a black canvas, a letter is lighter than the first, and what's around it is darker than the
# second. The pixels in between are a letter's soft edge.
LETTER, UNLIT = 0.5, 0.012


def check(project, scenes, light_up):
    """Exits with 1 unless the letters can be read in every scene.

    `scenes` maps a name to steps that open `tab` with its canvas black, which shows where the
    letters are. The steps in `light_up` then put something behind them.
    """
    lines = [
        f'{steps}; tab.screenshot("{name}-dark"); {light_up}; tab.screenshot("{name}"); '
        f'tab.bounding_boxes(css(".title > *"))'
        f'.map(box => "{name} is at {{box.x}} {{box.y}} {{box.width}} {{box.height}}")'
        for name, steps in scenes.items()
    ]
    folder, contrasts = Path(project, "tmp/screenshots"), []
    for k, (name, box) in enumerate(boxes_from(project, lines, len(scenes) * 2)):
        dark = luminances(folder / f"{name}-dark.png", *box)
        contrasts.append(worst_contrast(dark, luminances(folder / f"{name}.png", *box)))
        print(f"{name}, the {('title', 'hint')[k % 2]}: {contrasts[-1]:.1f} to 1")

    if min(contrasts) < LEAST_CONTRAST:
        sys.exit(f"The contrast has to be at least {LEAST_CONTRAST} to 1.")


@contextmanager
def copy_of_page(more_styles):
    with tempfile.TemporaryDirectory() as project:
        shutil.copy("package.stet", project)
        shutil.copytree("site/src", f"{project}/site/src")
        for name in ["index.html", "layouts.css", "style.css"]:
            shutil.copy(f"site/{name}", f"{project}/site")
        with open(f"{project}/site/style.css", "a") as styles:
            styles.write(more_styles)
        yield project


def boxes_from(project, lines, count):
    """Runs the lines, which have to print "NAME is at X Y WIDTH HEIGHT" this many times.

    They can use whatever the page's tests share.
    """
    command = ["stet", "eval", "site/src/helpers.tests", "--for", "8m"]
    run = subprocess.run(command, cwd=project, input="\n".join(lines), capture_output=True, text=True)
    boxes = re.findall(r'"([\w-]+) is at ([-\d. ]+)"', run.stdout)
    if len(boxes) != count:
        sys.exit(run.stdout + run.stderr)
    return [(name, [round(float(number)) for number in box.split()]) for name, box in boxes]


def worst_contrast(dark, lit):
    """WCAG's ratio between the letters' color and the lightest pixel within two of any letter."""
    letters = [at for at, light in dark.items() if light > LETTER]
    assert len(letters) > 100, "the letters don't show"
    near = {(x + i, y + j) for x, y in letters for i in range(-2, 3) for j in range(-2, 3)}
    behind = max(lit[at] for at in near if at in dark and dark[at] < UNLIT)
    return (max(dark[at] for at in letters) + 0.05) / (behind + 0.05)


def luminances(path, left, top, width, height):
    """WCAG's luminance of each pixel in a box of a PNG, by its (x, y)."""
    rows, step = rows_of(path.read_bytes(), top + height)
    linear = [c / 255 / 12.92 if c <= 10 else ((c / 255 + 0.055) / 1.055) ** 2.4 for c in range(256)]
    weights = (0.2126, 0.7152, 0.0722)
    return {
        (x, y): sum(weight * linear[rows[y][x * step + k]] for k, weight in enumerate(weights))
        for x in range(left, left + width)
        for y in range(top, top + height)
    }


def rows_of(png, count):
    """The first rows of a PNG as bytes, and how many bytes a pixel takes."""
    width, _, depth, kind = struct.unpack_from(">IIBB", png, 16)
    step = {(8, 2): 3, (8, 6): 4}[depth, kind]
    packed, at = b"", 8
    while at < len(png):
        size, tag = struct.unpack_from(">I4s", png, at)
        if tag == b"IDAT":
            packed += png[at + 8 : at + 8 + size]
        at += size + 12

    data, stride = zlib.decompress(packed), width * step + 1
    rows, above = [], bytes(stride)
    for y in range(count):
        method, row = data[y * stride], bytearray(data[y * stride + 1 : (y + 1) * stride])
        for k in range(len(row)):
            left, corner = (row[k - step], above[k - step]) if k >= step else (0, 0)
            up = above[k]
            paeth = min((left, up, corner), key=lambda value: abs(left + up - corner - value))
            row[k] = (row[k] + (0, left, up, (left + up) // 2, paeth)[method]) % 256
        rows.append(row)
        above = row

    return rows, step

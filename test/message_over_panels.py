#!/usr/bin/env python3
"""The message that there's no WebGPU shows whole, with nothing over it or showing through it.

If so, none of its pixels changes when all else on the page turns from black to white.
"""
import sys
from pathlib import Path

sys.dont_write_bytecode = True
sys.path.insert(0, "test/lib")
import lettering

ALL_ELSE = """
main > :not([role="alert"], .banner), .banner > * { background: black !important; }
main:has([aria-label="Pause"][aria-pressed="true"]) {
  > :not([role="alert"], .banner), .banner > * { background: white !important; }
}
"""

# The message's corners are rounded, so this many pixels along its edges are left out.
EDGE = 6

scenes = {
    f"{device}-{width}-{height}":
        f"tab = open_page({width}, {height}, device: :{device}, has_gpu: false)"
    for width, height in [(320, 568), (568, 320), (600, 568), (800, 390), (821, 561)]
    for device in ["mouse", "touch_screen"]
}

lines = [
    f'{steps}; expect not tab.overflows_horizontally(role(:alert)); '
    f'tab.screenshot("{name}-dark"); tab.press("p"); tab.screenshot("{name}"); '
    f'box = tab.bounding_box(role(:alert)); '
    f'"{name} is at {{box.x}} {{box.y}} {{box.width}} {{box.height}}"'
    for name, steps in scenes.items()
]

faults = []
with lettering.copy_of_page(ALL_ELSE) as project:
    folder = Path(project, "tmp/screenshots")
    for name, (x, y, width, height) in lettering.boxes_from(project, lines, len(lines)):
        across, down = map(int, name.split("-")[1:])
        if min(x, y) < 0 or x + width > across or y + height > down:
            faults.append(f"{name}: the message is outside the window")
            continue

        inside = (x + EDGE, y + EDGE, width - 2 * EDGE, height - 2 * EDGE)
        dark = lettering.luminances(folder / f"{name}-dark.png", *inside)
        if sum(light > lettering.LETTER for light in dark.values()) < 100:
            faults.append(f"{name}: its letters don't show")
        if dark != lettering.luminances(folder / f"{name}.png", *inside):
            faults.append(f"{name}: something is over it, or shows through it")

sys.exit("\n".join(faults) or 0)

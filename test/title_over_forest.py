#!/usr/bin/env python3
"""The title and the hint can be read over the sun on a phone, and over a hollow when zoomed in."""
import sys

sys.dont_write_bytecode = True
sys.path.insert(0, "test/lib")
import lettering

SUN = "tab = open_forest(); tab.resize(390, 800); wait(50ms)"

# This zooms in to 2.88 pixels for each of the forest's units, and drags a hollow up to the hint.
HOLLOW = "; ".join([
    "world = Forest.new(1)",
    "nest = world.hillside.nests_around(vec2(1000, 625))"
    ".first_where(n => world.ledger.families[n].wall == 12) else panic(\"no mother is in\")",
    "at = vec2(720, 450) + (world.hillside.nest_trees[nest].hollow - vec2(1000, 625)) * 2.88",
    "tab = open_forest(); tab.resize(1440, 900); wait(50ms)",
    'tab.click("Explore"); tab.click("Zoom in"); tab.click("Zoom in")',
    'drag(tab, [at, vec2(280, 60)]); tab.click("Ripen")',
])

# In both scenes, the forest has to be bright behind the end of the hint.
DRAW = (
    "tab.set_gpu_drawing(true); wait(34ms); "
    'colors = List.filled_by(8, k => tab.color_at(css("#forest"), F64(240 + k * 10), 55.0)); '
    "expect colors.any(color => color.r > 220 and color.g > 170)"
)

lettering.check(".", {"sun": SUN, "hollow": HOLLOW}, DRAW)

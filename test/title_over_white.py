#!/usr/bin/env python3
"""The title and every hint can be read over pure white, in each of their layouts.

The letters are pale, so nothing that the forest draws, at any zoom or time of day, can be worse.
"""
import sys

sys.dont_write_bytecode = True
sys.path.insert(0, "test/lib")
import lettering

# With no GPU the canvas is clear. In a copy of the page it's black, until Pause turns it white.
BACKDROP = """
#forest { background: black; }
main:has([aria-label="Pause"][aria-pressed="true"]) #forest { background: white; }
"""

scenes = {
    f"{tool}-{width}": f'tab = open_page({width}, {height}, has_gpu: false); tab.press("{key}")'
    for width, height in [(320, 568), (1440, 900)]
    for tool, key in {"Ripen": "r", "Strip": "s", "Explore": "e", "Sow": "g"}.items()
}

with lettering.copy_of_page(BACKDROP) as project:
    lettering.check(project, scenes, 'tab.click("Pause")')

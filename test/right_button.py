#!/usr/bin/env python3
"""A drag with the right button draws and plants nothing, where the same one with the left does."""
import sys

sys.dont_write_bytecode = True
from chromium import open_tab

with open_tab() as tab:
    tab.reload()
    tab.click("Clear")
    for picture, drawn, path in [(".pad", ".pad polyline", [(40, 300), (50, 340), (60, 380)]),
                                 (".meadow", ".meadow .plant", [(300, 400), (500, 400), (700, 400)])]:
        before, place = tab.count(drawn), tab.placer(picture)
        for button in ["right", "left"]:
            for kind, point in zip(["Pressed", "Moved", "Released"], path):
                tab.point(kind, place(point), button=button)
            tab.settle()
            assert (tab.count(drawn) != before) == (button == "left"), f"{button} on {picture}"

#!/usr/bin/env python3
"""Whatever the page is busy with, a drag does just what it would if the page had kept up."""
import random
import sys

sys.dont_write_bytecode = True
from chromium import open_tab


def scrawl(rng, left, top, right, bottom):
    corners = [complex(rng.randint(left, right), rng.randint(top, bottom)) for _ in range(4)]
    spots = [a + (b - a) * i / 6 for a, b in zip(corners, corners[1:]) for i in range(6)]
    return [(round(spot.real), round(spot.imag)) for spot in spots]


def drag_while_busy(tab, selector, paths, device):
    place = tab.placer(selector)
    tab.send("Runtime.evaluate", expression="for (const end = Date.now() + 700; Date.now() < end;);")
    for path in paths:
        tab.drag([place(point) for point in path], seconds=0.1, device=device)
    tab.settle()


def plants_left(tab):
    return [plant["id"] for plant in tab.saved("meadow")["ordinary"]]


with open_tab() as tab:
    for seed, device in enumerate(["mouse", "pen", "touch"]):
        rng = random.Random(seed)
        tab.open_with([[]])
        drawn = [scrawl(rng, 10, 10, 390, 390) for _ in range(4)]
        drag_while_busy(tab, ".pad", drawn, device)
        kept = tab.saved_strokes()
        assert len(kept) == len(drawn), f"a {device} drew {len(kept)} strokes"
        for stroke, path in zip(kept, drawn):
            missed = [(x, y) for x, y in path if all(abs(x - a) + abs(y - b) >= 5 for a, b in stroke)]
            assert not missed, f"a {device}'s stroke missed {len(missed)} of {len(path)} points"
            assert set(stroke) <= set(path), f"a {device}'s stroke strayed"

        tab.click("Weed")
        sweep, place = scrawl(rng, 50, 220, 1150, 580), tab.placer(".meadow")
        for i, point in enumerate(sweep):
            tab.point("Moved" if i else "Pressed", place(point))
            tab.settle()
        tab.point("Released", place(sweep[-1]))
        tab.settle()
        patient = plants_left(tab)
        tab.click("Undo in the meadow")
        assert len(plants_left(tab)) > len(patient)
        drag_while_busy(tab, ".meadow", [sweep], device)
        assert plants_left(tab) == patient, f"a {device} weeded other plants"

#!/usr/bin/env python3
"""On the pad, a pen wins over a hand that rests there."""
import math
import sys

sys.dont_write_bytecode = True
from chromium import area_of, open_tab, oval

ring = oval((150, 150), 120, 120)


def expect_just_the_ring(tab):
    tab.settle()
    strokes = tab.saved_strokes()
    assert [area_of(stroke) > 0.95 * area_of(ring) for stroke in strokes] == [True], strokes
    assert all(abs(math.dist(point, (150, 150)) - 60) < 2 for point in strokes[0]), strokes
    assert tab.count(".pad polyline") == 1


with open_tab() as tab:
    # The palm comes down before the pen, or halfway round.
    for palm_at in [0, 25]:
        tab.open_with([[]])
        on_pad = tab.placer(".pad")
        for i, point in enumerate(ring):
            if i == palm_at:
                tab.touch("Start", on_pad((330, 340)))
                tab.settle()
            tab.point("Moved" if i else "Pressed", on_pad(point), "pen")
        tab.point("Released", on_pad(ring[-1]), "pen")
        tab.settle()
        if palm_at:
            tab.touch("Move", on_pad((250, 300)))
        tab.touch("End")
        expect_just_the_ring(tab)
        tab.click("Undo in the examples")
        assert tab.saved_strokes() == []
        tab.drag([on_pad(point) for point in ring], device="touch")
        expect_just_the_ring(tab)

    # The pen is down beside the ring, where it has nothing to erase or mark, and the palm is on it.
    for tool in ["Eraser", "Mark rare"]:
        tab.click(tool)
        tab.point("Pressed", on_pad((330, 340)), "pen")
        tab.settle()
        tab.drag([on_pad(ring[0])], device="touch")
        tab.settle()
        tab.point("Released", on_pad((330, 340)), "pen")
        expect_just_the_ring(tab)

    tab.drag([on_pad(ring[0])], device="touch")
    tab.settle()
    assert tab.count(".pad .star") == 1, "a finger alone should still mark"

    # A pen that lifts outside the pad no longer holds fingers off.
    tab.open_with([[]])
    tab.touch("Start", on_pad((330, 340)))
    tab.settle()
    tab.drag([on_pad((x, 100)) for x in range(300, 700, 50)], device="pen")
    tab.touch("End")
    tab.settle()
    tab.drag([on_pad((100, 200)), on_pad((100, 300))], device="touch")
    tab.settle()
    assert tab.saved_strokes() == [[(300, 100), (350, 100), (400, 100)], [(100, 200), (100, 300)]]

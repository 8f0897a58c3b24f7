#!/usr/bin/env python3
"""Petals that are drawn in quick succession, in a full sketchbook, are kept whole. The arguments
are the pauses to try, in seconds."""
import math
import sys
import time

sys.dont_write_bytecode = True
from chromium import area_of, open_tab, oval


def daisy(variant):
    x, y = 190 + 3 * variant, 150 - 2 * variant
    angles = [2 * math.pi * i / 29 for i in range(29)]
    return [[(200, 390), (x, y)]] + [
        oval((x + 70 * math.cos(a), y + 70 * math.sin(a)), 93 + variant, 22, a) for a in angles]


with open_tab() as tab:
    for slowdown in [1, 2, 4]:
        for pause in map(float, sys.argv[1:] or [0.2]):
            tab.open_with([daisy(i) for i in range(7)] + [daisy(7)[:24]])
            on_pad, petals = tab.placer(".pad"), daisy(7)[24:]
            tab.call("Emulation.setCPUThrottlingRate", rate=slowdown)
            for petal in petals:
                tab.drag([on_pad(point) for point in petal], seconds=0.4)
                time.sleep(pause)
            tab.settle()
            tab.call("Emulation.setCPUThrottlingRate", rate=1)
            tab.reload()
            assert tab.count(".pad .line") == 30
            kept = [round(area_of(stroke) / area_of(petal), 2)
                    for stroke, petal in zip(tab.saved_strokes()[24:], petals)]
            print(f"slowed {slowdown} times, pausing {pause} s: {kept}")
            assert min(kept) >= 0.9, "a petal lost some of its area"

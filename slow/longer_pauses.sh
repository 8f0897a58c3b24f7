#!/bin/sh
# The quick strokes again, with the pauses that the gate has no time for. Run it from the top.
set -e
stet build
SITE=site/tmp/site test/quick_strokes.py 0.5 1

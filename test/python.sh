#!/bin/sh
# Builds the wheel, and measures turns and pauses and passes a screen from Python.
set -eu

folder=$(mktemp -d)
trap 'rm -rf "$folder"' EXIT

stet build --lib python -o "$folder"
python3 -m zipfile -e "$folder"/*.whl "$folder/site-packages"
PYTHONPATH="$folder/site-packages" python3 -B - <<'END'
import stet_reach_coder as coder
from stet_reach_coder import Heading, Pause, Rectangle, Sample, Turn

xs = [0, -4, 30, 60, 26, 26, 70, 66]
samples = [Sample(i * 10_000, x, 0) for i, x in enumerate(xs)]

trial = coder.decode(coder.encode(samples, 20, [], turn_size=10))
assert trial.turn_size == 10
assert list(coder.turns(trial.samples, 34)) == [Turn(3, Heading.left), Turn(4, Heading.right)]
assert list(coder.pauses(trial, 20_000)) == [Pause(4, 6)]

assert coder.decode(coder.encode(samples, 20, [])).turn_size == 0

screen = Rectangle(left=0, top=0, width=800, height=600)
thrown = [Sample(i * 10_000, x, 50) for i, x in enumerate([20, 10, -2, 10, 20])]
restored = coder.decode(coder.encode(thrown, 2, [], screen=screen)).samples
assert (restored[2].x, restored[2].y) == (0, 50)
assert coder.encode(thrown, 2, [], screen=None) == coder.encode(thrown, 2, [])

for refused in (
    lambda: coder.encode(samples, 20, [], turn_size=65_536),
    lambda: coder.encode(samples, 20, [], screen=screen._replace(width=-1)),
    lambda: coder.pauses(trial._replace(is_rest=[]), 0),
):
    try:
        refused()
    except coder.InvalidArgument:
        continue
    raise AssertionError("a bad argument was accepted")
END

#!/usr/bin/env python3
"""Runs the built program on the demo, and on a job of ten screens."""
import os
import pathlib
import resource
import shutil

from checks import MASK, SPHERES, TITLE, WIRES, check, check_noise, pack


def broken_pixels(summary):
    return sum(int(line.split()[-5].replace(",", "")) for line in summary.splitlines()[1:])


def contents(folder):
    return {file.name: file.read_bytes() for file in pathlib.Path(folder).iterdir()}


demo = [TITLE, "--protect", MASK, WIRES, SPHERES]

for budget in [40, 256]:
    summary = pack("demo", *demo, "--tiles", budget)
    check("demo", TITLE, budget, MASK)
    check("demo", SPHERES, budget)
    wrong_wires = check("demo", WIRES, budget)

# The full set draws the wires well, and the penalty saves at least a fifth of the broken lines.
assert len(wrong_wires) < 400
assert broken_pixels(summary) < 0.8 * broken_pixels(pack("careless", *demo, "--line-weight", 0))

# Previews fit the machine, so they come through a second time unchanged.
previews = sorted(pathlib.Path("demo").glob("*.preview.png"))
pack("again", *previews)
assert [check("again", preview, 256) for preview in previews] == [set()] * 3

if hasattr(os, "sched_setaffinity"):
    pack("one-core", *demo, preexec_fn=lambda: os.sched_setaffinity(0, [min(os.sched_getaffinity(0))]))
    assert contents("one-core") == contents("demo")

# With too few descriptors to save the files in batches, it saves them one at a time.
copies = [shutil.copy(WIRES, f"copy{i}.png") for i in range(24)]
summary = pack("few-files", *copies, preexec_fn=lambda: resource.setrlimit(resource.RLIMIT_NOFILE, (40, 40)))
assert summary == pack("many-files", *copies) and contents("few-files") == contents("many-files")

check_noise(9, 320, 200)

#!/usr/bin/env python3
"""Checks on a real disk that each output goes to its own file, and never over an input."""
import os
import pathlib
import subprocess

from checks import PROGRAM, check, pack, write_png

# That's enough pictures for each core to have several batches.
pictures = [f"frame{i}.png" for i in range(600)]
for i, path in enumerate(pictures):
    write_png(path, 8, [bytes([i % 256, i // 256, 0]) * 8] * 8)
summary = pack("out", *pictures)
assert [line.split(":")[0] + ".png" for line in summary.splitlines()[1:]] == pictures
assert [check("out", path, 1) for path in pictures] == [set()] * len(pictures)

# An input is known by its file, and not by how it's named.
original = pathlib.Path("frame0.png").read_bytes()
for number, link in enumerate([os.link, os.symlink]):
    folder = pathlib.Path(f"linked{number}")
    folder.mkdir()
    (folder / "tiles.png").write_bytes(original)
    link(folder / "tiles.png", f"alias{number}.png")
    run = subprocess.run([PROGRAM, "pack", f"alias{number}.png", "-o", folder], capture_output=True, text=True)
    assert (run.returncode, run.stderr) == (2, f"tilesqueeze: alias{number}.png: an output would overwrite it\n")
    assert {file.name: file.read_bytes() for file in folder.iterdir()} == {"tiles.png": original}

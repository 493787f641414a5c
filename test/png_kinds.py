#!/usr/bin/env python3
"""Writes one picture as every kind of PNG file. Each fits the machine, so its preview has to be the
picture."""
import itertools
import pathlib
import random

from checks import pack, read_png
from encoder import DEPTHS, GRAY_ALPHA, INDEXED, RGB, RGB_ALPHA, encode

WIDTH, HEIGHT = 40, 24

rng = random.Random(1)
inked = [[rng.randrange(2) for _ in range(WIDTH)] for _ in range(HEIGHT)]
palette = [rng.randbytes(3) for _ in range(256)]


def any_pixel(kind, depth):
    """Returns an opaque pixel's samples, and its color."""
    most = (1 << depth) - 1
    samples = [rng.randint(0, most) for _ in range(3 if kind in (RGB, RGB_ALPHA) else 1)]
    levels = [sample >> 8 if depth == 16 else sample * 255 // most for sample in samples]
    color = palette[samples[0]] if kind == INDEXED else bytes((levels * 3)[:3])
    return samples + [most] * (kind in (GRAY_ALPHA, RGB_ALPHA)), color


expected = {}
for kind, is_interlaced in itertools.product(DEPTHS, [0, 1]):
    for depth in DEPTHS[kind]:
        pairs = {cell: [any_pixel(kind, depth) for _ in range(2)]
                 for cell in itertools.product(range(WIDTH // 8), range(HEIGHT // 8))}
        rows = [[pairs[x // 8, y // 8][inked[y][x]] for x in range(WIDTH)] for y in range(HEIGHT)]
        name = f"kind{kind}-depth{depth}-interlace{is_interlaced}"
        samples = [[pixel for pixel, _ in row] for row in rows]
        pathlib.Path(f"{name}.png").write_bytes(encode(rng, samples, kind, depth, is_interlaced, palette))
        expected[name] = [[color for _, color in row] for row in rows]

pack("out", *(f"{name}.png" for name in expected))
for name, colors in expected.items():
    assert read_png(f"out/{name}.preview.png") == colors, name

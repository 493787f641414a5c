#!/usr/bin/env python3
"""Writes masks as every kind of PNG file, with the faintest marks that each can hold: one pixel that
differs from its ground in a single bit. The damage map has to be green in just the marked cells."""
import itertools
import pathlib
import random
import struct

from checks import pack, read_png, write_png
from encoder import DEPTHS, GRAY_ALPHA, INDEXED, RGB, RGB_ALPHA, encode

SIDE = 64
CORNERS = list(itertools.product(range(0, SIDE, 8), repeat=2))
PALETTE = [bytes([0, 0, i]) for i in range(256)]

rng = random.Random(1)


def grounds(kind, depth):
    """Yields each way to leave a pixel unmarked: its name, the pixel's samples, the channels in which
    any other value is a mark, and the tRNS chunk."""
    colors = range(3 if kind in (RGB, RGB_ALPHA) else 1)
    has_alpha = kind in (GRAY_ALPHA, RGB_ALPHA)
    hidden = [rng.getrandbits(depth) for _ in colors]
    yield "black", [0] * len(colors) + [(1 << depth) - 1] * has_alpha, colors, b""
    if has_alpha:
        yield "clear", hidden + [0], [len(colors)], b""
    elif kind == INDEXED:
        yield "clear", hidden, colors, bytes([1] * hidden[0] + [0])
    else:
        # The standard has a reader ignore the bits of the transparent color that are above the depth.
        for way, spare in [("clear", 0), ("spare-bits", (0xFFFF << depth) & 0xFFFF)]:
            yield way, hidden, colors, b"".join(struct.pack(">H", sample | spare) for sample in hidden)


arguments, expected = [], {}
for kind, is_interlaced in itertools.product(DEPTHS, [0, 1]):
    for depth in DEPTHS[kind]:
        for way, ground, channels, transparency in grounds(kind, depth):
            bits = list(itertools.product(channels, range(depth)))
            corners = rng.sample(CORNERS, len(bits))
            pixels = [[list(ground) for _ in range(SIDE)] for _ in range(SIDE)]
            for (left, top), (channel, bit) in zip(corners, bits):
                pixels[top + rng.randrange(8)][left + rng.randrange(8)][channel] ^= 1 << bit
            name = f"kind{kind}-depth{depth}-interlace{is_interlaced}-{way}"
            mask = encode(rng, pixels, kind, depth, is_interlaced, PALETTE, transparency)
            pathlib.Path(f"{name}-mask.png").write_bytes(mask)
            write_png(f"{name}.png", SIDE, [bytes(3 * SIDE)] * SIDE)
            arguments += [f"{name}.png", "--protect", f"{name}-mask.png"]
            expected[name] = set(corners)


def protected(name):
    damage = read_png(f"out/{name}.damage.png")
    return {(x, y) for x, y in CORNERS if damage[y][x][1] > damage[y][x][0]}


pack("out", *arguments)
wrong = [name for name, corners in expected.items() if protected(name) != corners]
assert not wrong, f"{len(wrong)} of {len(expected)} masks protect the wrong cells: {wrong}"

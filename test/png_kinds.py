#!/usr/bin/env python3
"""Writes one picture as every kind of PNG file, with an encoder that's made from the standard and
shares nothing with the program. Each fits the machine, so its preview has to be the picture."""
import itertools
import pathlib
import random
import struct
import zlib

from checks import pack, read_png

WIDTH, HEIGHT = 40, 24
GRAY, RGB, INDEXED, GRAY_ALPHA, RGB_ALPHA = 0, 2, 3, 4, 6
DEPTHS = {GRAY: [1, 2, 4, 8, 16], RGB: [8, 16], INDEXED: [1, 2, 4, 8], GRAY_ALPHA: [8, 16], RGB_ALPHA: [8, 16]}

# The pass that each pixel of an 8x8 block is in.
ADAM7 = ["16462646", "77777777", "56565656", "77777777", "36463646", "77777777", "56565656", "77777777"]

rng = random.Random(1)
inked = [[rng.randrange(2) for _ in range(WIDTH)] for _ in range(HEIGHT)]
palette = [rng.randbytes(3) for _ in range(256)]


def any_pixel(kind, depth):
    """Returns an opaque pixel's samples, and its color."""
    most = (1 << depth) - 1
    samples = [rng.randint(0, most) for _ in range(3 if kind in (RGB, RGB_ALPHA) else 1)]
    levels = [sample >> 8 if depth == 16 else sample * 255 // most for sample in samples]
    color = palette[samples[0]] if kind == INDEXED else bytes((levels * 3)[:3])
    return samples + [most] * (kind in (GRAY_ALPHA, RGB_ALPHA)), color


def filtered(row, above, step):
    number = rng.randrange(5)
    stored = [number]
    for i, byte in enumerate(row):
        left, up, corner = (row[i - step], above[i], above[i - step]) if i >= step else (0, above[i], 0)
        nearest = min(left, up, corner, key=lambda value: abs(left + up - corner - value))
        stored.append((byte - [0, left, up, (left + up) // 2, nearest][number]) % 256)
    return bytes(stored)


def encode(pixels, kind, depth, is_interlaced):
    def chunk(name, body):
        return struct.pack(">I", len(body)) + name + body + struct.pack(">I", zlib.crc32(name + body))

    data, step = b"", max(len(pixels[0][0]) * depth // 8, 1)
    for number in "1234567" if is_interlaced else [None]:
        above = bytes(8 * WIDTH)
        for y, whole in enumerate(pixels):
            members = [pixel for x, pixel in enumerate(whole) if number in (None, ADAM7[y % 8][x % 8])]
            bits = "".join(f"{sample:0{depth}b}" for pixel in members for sample in pixel)
            if bits:
                row = bytes(int(bits[i:i + 8].ljust(8, "0"), 2) for i in range(0, len(bits), 8))
                data += filtered(row, above, step)
                above = row
    compressed = zlib.compress(data)
    return (b"\x89PNG\r\n\x1a\n"
            + chunk(b"IHDR", struct.pack(">IIBBBBB", WIDTH, HEIGHT, depth, kind, 0, 0, is_interlaced))
            + (chunk(b"PLTE", b"".join(palette[:1 << depth])) if kind == INDEXED else b"")
            + chunk(b"IDAT", compressed[:9]) + chunk(b"IDAT", compressed[9:]) + chunk(b"IEND", b""))


expected = {}
for kind, is_interlaced in itertools.product(DEPTHS, [0, 1]):
    for depth in DEPTHS[kind]:
        pairs = {cell: [any_pixel(kind, depth) for _ in range(2)]
                 for cell in itertools.product(range(WIDTH // 8), range(HEIGHT // 8))}
        rows = [[pairs[x // 8, y // 8][inked[y][x]] for x in range(WIDTH)] for y in range(HEIGHT)]
        name = f"kind{kind}-depth{depth}-interlace{is_interlaced}"
        samples = [[pixel for pixel, _ in row] for row in rows]
        pathlib.Path(f"{name}.png").write_bytes(encode(samples, kind, depth, is_interlaced))
        expected[name] = [[color for _, color in row] for row in rows]

pack("out", *(f"{name}.png" for name in expected))
for name, colors in expected.items():
    assert read_png(f"out/{name}.preview.png") == colors, name

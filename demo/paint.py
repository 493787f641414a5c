#!/usr/bin/env python3
"""Paints the demo's pictures into the current folder. It needs only Python's own library."""
import math
import random
import struct
import zlib

WIDTH, HEIGHT = 320, 200
BAYER = [[0, 8, 2, 10], [12, 4, 14, 6], [3, 11, 1, 9], [15, 7, 13, 5]]
BLACK, WHITE = (0, 0, 0), (255, 255, 255)
LETTERS = {
    "S": "01111 10000 10000 01110 00001 00001 11110",
    "Q": "01110 10001 10001 10001 10101 10010 01101",
    "U": "10001 10001 10001 10001 10001 10001 01110",
    "E": "11111 10000 10000 11110 10000 10000 11111",
    "Z": "11111 00001 00010 00100 01000 10000 11111",
}


def save(path, color_at, width=WIDTH, height=HEIGHT):
    def chunk(name, body):
        return struct.pack(">I", len(body)) + name + body + struct.pack(">I", zlib.crc32(name + body))

    rows = (b"\0" + b"".join(bytes(color_at(x, y)) for x in range(width)) for y in range(height))
    with open(path, "wb") as file:
        file.write(b"\x89PNG\r\n\x1a\n")
        file.write(chunk(b"IHDR", struct.pack(">IIBBBBB", width, height, 8, 2, 0, 0, 0)))
        file.write(chunk(b"IDAT", zlib.compress(b"".join(rows))) + chunk(b"IEND", b""))


def dither(ramp, level, x, y):
    place = min(max(level, 0), 0.999) * (len(ramp) - 1)
    return ramp[int(place + (BAYER[y % 4][x % 4] + 0.5) / 16)]


def in_logo(x, y):
    column, row = (x - 70 + (y - 12) // 4) // 5, (y - 12) // 4
    return (0 <= column < 41 and 0 <= row < 7 and column % 6 < 5
            and LETTERS["SQUEEZE"[column // 6]].split()[row][column % 6] == "1")


def title_mask(x, y):
    return WHITE if in_logo(x, y) else BLACK


def sunset(x, y):
    if y < 48:
        return (255, 240, 170) if in_logo(x, y) else (16, 8, 48)
    if y >= 136:
        depth, farther = 700 / (y - 124), 700 / (y - 125)
        across = (x - 160) / (y - 124) * 2.2
        slope = max(1, abs(x - 160) / (y - 124))
        on_rail = abs(across - round(across)) * (y - 124) / 2.2 < slope / 2
        return (60, 230, 240) if on_rail or int(depth / 5) != int(farther / 5) else (24, 8, 56)
    ridge = 136 - abs(x - 160) * 0.22 - 7 * math.sin(x / 13) - 4 * math.sin(x / 5.3 + 1)
    if y > ridge:
        return dither([(24, 8, 56), (80, 40, 130)], 1 - (y - ridge) / 16, x, y)
    if math.hypot(x - 160, y - 104) < 46 and (y < 96 or y % 9 > (y - 96) // 10):
        return (255, 210, 80)
    return dither([(16, 8, 48), (90, 24, 110), (200, 50, 120), (250, 120, 90)], (y - 48) / 88, x, y)


def wires():
    lit = set()
    points = []
    for step in range(6000):
        t = step * math.tau / 6000
        radius = 62 + 30 * math.cos(5 * t)
        points.append((160 + 1.6 * radius * math.cos(2 * t), 100 + radius * math.sin(2 * t)))
    for x, y in points:
        lit.update((int(x) + dx, int(y) + dy) for dx in (0, 1) for dy in (0, 1))
    corners = [(160 + 44 * math.cos(0.3 + i * math.tau / 5), 100 + 30 * math.sin(0.3 + i * math.tau / 5))
               for i in range(5)]
    for i, (x0, y0) in enumerate(corners):
        for x1, y1 in corners[:i]:
            lit.update((int(x0 + (x1 - x0) * s / 200), int(y0 + (y1 - y0) * s / 200)) for s in range(201))
    rng = random.Random(1)
    lit.update((int(rng.random() * WIDTH), int(rng.random() * HEIGHT)) for _ in range(60))
    return lambda x, y: (150, 255, 170) if (x, y) in lit else (4, 24, 20)


def spheres(x, y):
    """Smooth shading, so most cells have far more than two colors."""
    for cx, cy, radius, tint in [(205, 128, 44, (90, 170, 255)), (118, 96, 66, (255, 110, 70))]:
        nx, ny = (x - cx) / radius, (y - cy) / radius
        if nx * nx + ny * ny < 1:
            light = max(0, -0.45 * nx - 0.55 * ny + 0.7 * math.sqrt(1 - nx * nx - ny * ny))
            return tuple(min(255, int(c * (0.12 + 0.8 * light) + 200 * light ** 40)) for c in tint)
    if y < 110:
        return (20 + y, 30 + y, 70 + y)
    depth = 500 / (y - 95)
    is_light = (math.floor((x - 160) * depth / 260) + math.floor(depth / 1.6)) % 2
    fog = min(1, depth / 34)
    return tuple(int((215 if is_light else 45) * (1 - fog) + sky * fog) for sky in (130, 140, 180))


if __name__ == "__main__":
    save("title.png", sunset)
    save("title-mask.png", title_mask)
    save("wires.png", wires())
    save("spheres.png", spheres)

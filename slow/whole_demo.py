#!/usr/bin/env python3
"""Packs a whole demo of 600 screens, which is the load that the program is tuned on, and says how
long that took. Run it in a folder of its own, with the path of an optimized build in PROGRAM. The
screens are painted on the first run, which takes about a minute."""
import math
import multiprocessing
import pathlib
import random
import struct
import sys
import time
import zlib

TOP = pathlib.Path(__file__).resolve().parent.parent
sys.path[:0] = [str(TOP / "test"), str(TOP / "demo")]
from checks import pack
from paint import BAYER, HEIGHT, WIDTH, in_logo

FRAMES = 150
SIXTEEN = [(16, 8, 48), (48, 24, 96), (90, 24, 110), (200, 50, 120), (250, 120, 90), (255, 210, 80),
           (8, 40, 32), (24, 88, 48), (72, 150, 64), (160, 210, 96), (60, 40, 30), (140, 90, 50),
           (240, 190, 150), (40, 90, 200), (120, 200, 250), (255, 255, 255)]


def save(path, depth, kind, rows, palette=()):
    def chunk(name, body):
        return struct.pack(">I", len(body)) + name + body + struct.pack(">I", zlib.crc32(name + body))

    data = zlib.compress(b"".join(rows))
    pathlib.Path(path).write_bytes(
        b"\x89PNG\r\n\x1a\n" + chunk(b"IHDR", struct.pack(">IIBBBBB", WIDTH, HEIGHT, depth, kind, 0, 0, 0))
        + (chunk(b"PLTE", b"".join(map(bytes, palette))) if palette else b"")
        + b"".join(chunk(b"IDAT", data[at:at + 8192]) for at in range(0, len(data), 8192))
        + chunk(b"IEND", b""))


def save_indexed(path, depth, palette, index_at):
    def row(y):
        bits = 0
        for x in range(WIDTH):
            bits = bits << depth | index_at(x, y)
        return b"\0" + bits.to_bytes(WIDTH * depth // 8, "big")

    save(path, depth, 3, map(row, range(HEIGHT)), palette)


def paeth(left, up, corner):
    a, b, c = abs(up - corner), abs(left - corner), abs(left + up - 2 * corner)
    return left if a <= b and a <= c else up if b <= c else corner


def save_filtered(path, color_at):
    """Gives each row the filter that leaves the smallest numbers, as most programs do."""
    rows, above = [], bytes(3 * WIDTH)
    for y in range(HEIGHT):
        row = bytes(level for x in range(WIDTH) for level in color_at(x, y))
        left, corner = bytes(3) + row, bytes(3) + above
        guesses = [left, above, [(a + b) // 2 for a, b in zip(left, above)], map(paeth, left, above, corner)]
        options = [bytes([1 + i] + [(a - b) % 256 for a, b in zip(row, guess)]) for i, guess in enumerate(guesses)]
        rows.append(min(options, key=lambda option: sum(n if n < 128 else 256 - n for n in option)))
        above = row
    save(path, 8, 2, rows)


def dither(level, x, y):
    return int(level + (BAYER[y % 4][x % 4] + 0.5) / 16)


def wires(frame):
    def project(ring, step):
        u, v, a, b = ring * math.tau / 10, step * math.tau / 4, frame * 0.031, frame * 0.047
        x, y, z = (2 + 0.8 * math.cos(v)) * math.cos(u), (2 + 0.8 * math.cos(v)) * math.sin(u), 0.8 * math.sin(v)
        y, z = y * math.cos(a) - z * math.sin(a), y * math.sin(a) + z * math.cos(a)
        x, z = x * math.cos(b) - z * math.sin(b), x * math.sin(b) + z * math.cos(b)
        return int(160 + 300 * x / (z + 10)), int(100 + 300 * y / (z + 10))

    lit = set()
    for ring in range(10):
        for step in range(4):
            x0, y0 = project(ring, step)
            for x1, y1 in project(ring + 1, step), project(ring, step + 1):
                n = max(abs(x1 - x0), abs(y1 - y0), 1)
                lit.update((round(x0 + (x1 - x0) * i / n), round(y0 + (y1 - y0) * i / n)) for i in range(n + 1))
    colors = [(4, 24, 20), (150, 255, 170)]
    if frame % 2:
        save_filtered(f"wires{frame:03}.png", lambda x, y: colors[(x, y) in lit])
    else:
        save_indexed(f"wires{frame:03}.png", 8, colors, lambda x, y: (x, y) in lit)


def tunnel(frame):
    def index_at(x, y):
        dx, dy = x - 160.5 - 40 * math.sin(frame / 17), y - 100.5 - 25 * math.cos(frame / 23)
        radius = math.hypot(dx, dy)
        wave = math.sin(500 / (radius + 12) + frame / 3) * math.sin(3 * math.atan2(dy, dx) + frame / 9)
        return dither((0.5 + 0.45 * wave) * min(1, radius / 90), x, y)

    save_indexed(f"tunnel{frame:03}.png", 1, [(20, 0, 40), (255, 170, 60)], index_at)


def pixel_art(frame):
    def index_at(x, y):
        if y < 48:
            return 15 if in_logo(x, y) else 0
        dx, dy = x - 10 - 2 * frame, y - 140 + int(14 * abs(math.sin(frame / 4)))
        if math.hypot(dx, dy + 26) < 9:
            return 11 + dither(min(0.99, max(0, 0.6 - (dx + dy + 26) / 16)), dx, dy)
        if math.hypot(dx / 12, dy / 19) < 1:
            return 13 + dither(min(0.99, max(0, 0.5 - dx / 20)), dx, dy)
        if 16 < dy < 38 and abs(abs(dx) - 4 - (dy - 16) * 0.4 * abs(math.sin(frame / 2))) < 3:
            return 10
        far = x + frame // 50 * 400
        hill = 128 - 14 * math.sin(far / 37) - 5 * math.sin(far / 11 + 1)
        if y > hill:
            grass = 2.4 - (y - hill) / 36 + 0.6 * math.sin(far / 7 + y / 3) * math.sin(y / 5)
            return 6 + dither(min(2.99, max(0, grass)), x, y)
        return dither(min(4.99, max(0, (y - 48) / 19 + 0.5 * math.sin(far / 29 + y / 7))), x, y)

    save_indexed(f"art{frame:03}.png", 4, SIXTEEN, index_at)


def full_color(frame):
    """The first third are rendered, and the rest have the grain and the soft shapes of a film."""
    rng = random.Random(frame)
    balls = [(160 + 110 * math.sin(frame / 19 + i * 2.1), 100 + 45 * math.cos(frame / 13 + i * 1.3), 30 + 9 * i, tint)
             for i, tint in enumerate([(90, 170, 255), (255, 110, 70), (130, 240, 120)])]

    def rendered(x, y):
        for cx, cy, radius, tint in balls:
            nx, ny = (x - cx) / radius, (y - cy) / radius
            if nx * nx + ny * ny < 1:
                light = max(0, -0.45 * nx - 0.55 * ny + 0.7 * math.sqrt(1 - nx * nx - ny * ny))
                marble = 0.85 + 0.15 * math.sin(14 * nx + 4 * math.sin(9 * ny + frame / 5))
                return [c * (0.12 + 0.8 * light) * marble + 200 * light ** 40 for c in tint]
        if y < 80:
            cloud = 14 * math.sin(x / 23 + frame / 8 + 2 * math.sin(y / 9))
            return 30 + y + cloud, 40 + y + cloud, 90 + y + cloud
        depth = 500 / (y - 68)
        wave = math.sin((x - 160) * depth / 70 + frame / 7) * math.sin(depth * 1.3 + frame / 4)
        fog = min(1, depth / 42)
        return [(130 + 85 * max(-1, min(1, 4 * wave))) * (1 - fog) + sky * fog for sky in (110, 120, 170)]

    def filmed(x, y):
        u, v = x + 1.7 * frame, y + 6 * math.sin(frame / 11)
        shape = math.sin(u / 31 + 2 * math.sin(v / 23)) + math.sin(v / 17 + 1.5 * math.sin(u / 41))
        light = 110 + 38 * shape + 30 * math.tanh(9 * math.sin(u / 19) * math.cos(v / 27)) + rng.gauss(0, 2.5)
        return light * 1.1 + rng.random() * 2, light * 0.9 + 14 * math.sin(u / 53), light * 0.7 + v / 6

    scene = rendered if frame < FRAMES // 3 else filmed
    save_filtered(f"color{frame:03}.png", lambda x, y: [max(0, min(255, int(c))) for c in scene(x, y)])


def paint_all():
    with multiprocessing.Pool() as pool:
        for scene in wires, tunnel, pixel_art, full_color:
            pool.map(scene, range(FRAMES))
    save_indexed("logo-mask.png", 1, [(0, 0, 0), (255, 255, 255)], in_logo)


def arguments():
    for scene in "wires", "tunnel", "art", "color":
        for frame in range(FRAMES):
            yield f"{scene}{frame:03}.png"
            if scene == "art":
                yield from ["--protect", "logo-mask.png"]


if __name__ == "__main__":
    if not pathlib.Path("logo-mask.png").exists():
        paint_all()
    start = time.monotonic()
    summary = pack("out", *arguments())
    print(f"{summary.splitlines()[0]}, in {time.monotonic() - start:.2f} s")

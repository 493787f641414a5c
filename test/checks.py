"""Checks the rules on the built program, with a reader and a renderer written from README.md."""
import os
import pathlib
import random
import struct
import subprocess
import zlib

PROGRAM = os.environ["PROGRAM"]
DEMO = pathlib.Path(__file__).resolve().parent.parent / "demo"
TITLE, MASK, WIRES, SPHERES = (DEMO / f"{name}.png" for name in ["title", "title-mask", "wires", "spheres"])


def read_png(path):
    """Returns the rows of a 24-bit, unfiltered file, each as a list of colors."""
    file, at, compressed = pathlib.Path(path).read_bytes(), 8, b""
    width, height, depth, kind = struct.unpack(">IIBB", file[16:26])
    assert (depth, kind) == (8, 2)
    while at < len(file):
        (size,) = struct.unpack_from(">I", file, at)
        chunk = file[at + 4:at + 8 + size]
        assert struct.unpack_from(">I", file, at + 8 + size) == (zlib.crc32(chunk),)
        compressed += chunk[4:] if chunk.startswith(b"IDAT") else b""
        at += 12 + size
    data, stride = zlib.decompress(compressed), 1 + 3 * width
    assert data[::stride] == bytes(height)
    return [[data[i:i + 3] for i in range(top + 1, top + stride, 3)] for top in range(0, len(data), stride)]


def write_png(path, width, rows):
    def chunk(name, body):
        return struct.pack(">I", len(body)) + name + body + struct.pack(">I", zlib.crc32(name + body))

    header = struct.pack(">IIBBBBB", width, len(rows), 8, 2, 0, 0, 0)
    data = zlib.compress(b"".join(b"\0" + row for row in rows), 1)
    pathlib.Path(path).write_bytes(
        b"\x89PNG\r\n\x1a\n" + chunk(b"IHDR", header) + chunk(b"IDAT", data) + chunk(b"IEND", b""))


def render(tiles, screen):
    signature, columns, rows, checksum = struct.unpack_from(">4sIII", screen)
    assert (signature, checksum, len(screen)) == (b"TMAP", zlib.crc32(tiles), 16 + 8 * columns * rows)

    def color_at(x, y):
        tile, flips, paper, ink = struct.unpack_from("BB3s3s", screen, 16 + 8 * (y // 8 * columns + x // 8))
        row = tiles[8 * tile + (7 - y % 8 if flips & 2 else y % 8)]
        return ink if row & (0x80 >> (7 - x % 8 if flips & 1 else x % 8)) else paper

    return [[color_at(x, y) for x in range(8 * columns)] for y in range(8 * rows)]


def pack(out, *arguments, **options):
    """Returns the summary."""
    command = [PROGRAM, "pack", "-o", out, *map(str, arguments)]
    return subprocess.run(command, check=True, stdout=subprocess.PIPE, text=True, **options).stdout


def check(out, path, budget, mask=None):
    """Checks one picture's outputs, and returns the pixels that changed."""
    name = pathlib.Path(path).stem
    tiles = pathlib.Path(out, "tiles.bin").read_bytes()
    assert len(tiles) <= 8 * budget
    art, preview = read_png(path), read_png(f"{out}/{name}.preview.png")
    assert render(tiles, pathlib.Path(out, f"{name}.map").read_bytes()) == preview

    def where(rows, test):
        return {(x, y) for y, row in enumerate(rows) for x, color in enumerate(row) if test(x, y, color)}

    changed = where(art, lambda x, y, color: color != preview[y][x])
    assert changed == where(read_png(f"{out}/{name}.damage.png"), lambda x, y, color: color[0] != color[2])
    if mask:
        protected = {(x // 8, y // 8) for x, y in where(read_png(mask), lambda x, y, color: any(color))}
        assert protected and not any((x // 8, y // 8) in protected for x, y in changed)
    return changed


def check_noise(count, width, height):
    """Packs the demo's title along with noise, which is slowest since no two cells are alike."""
    rng = random.Random(1)
    noise = [f"noise{i}.png" for i in range(count)]
    for path in noise:
        write_png(path, width, [rng.randbytes(3 * width) for _ in range(height)])
    summary = pack("noise", *noise, TITLE, "--protect", MASK)
    assert int(summary.split()[0].replace(",", "")) > count * width * height // 64
    check("noise", TITLE, 256, MASK)
    check("noise", noise[-1], 256)

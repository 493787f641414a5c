"""Writes every kind of PNG file. It's made from the standard, and shares nothing with the program."""
import struct
import zlib

GRAY, RGB, INDEXED, GRAY_ALPHA, RGB_ALPHA = 0, 2, 3, 4, 6
DEPTHS = {GRAY: [1, 2, 4, 8, 16], RGB: [8, 16], INDEXED: [1, 2, 4, 8], GRAY_ALPHA: [8, 16], RGB_ALPHA: [8, 16]}

# The pass that each pixel of an 8x8 block is in.
ADAM7 = ["16462646", "77777777", "56565656", "77777777", "36463646", "77777777", "56565656", "77777777"]


def filtered(rng, row, above, step):
    number = rng.randrange(5)
    stored = [number]
    for i, byte in enumerate(row):
        left, up, corner = (row[i - step], above[i], above[i - step]) if i >= step else (0, above[i], 0)
        nearest = min(left, up, corner, key=lambda value: abs(left + up - corner - value))
        stored.append((byte - [0, left, up, (left + up) // 2, nearest][number]) % 256)
    return bytes(stored)


def encode(rng, pixels, kind, depth, is_interlaced, palette, transparency=b""):
    """`pixels` has rows of each pixel's samples. `rng` chooses each row's filter."""
    def chunk(name, body):
        return struct.pack(">I", len(body)) + name + body + struct.pack(">I", zlib.crc32(name + body))

    width, height = len(pixels[0]), len(pixels)
    data, step = b"", max(len(pixels[0][0]) * depth // 8, 1)
    for number in "1234567" if is_interlaced else [None]:
        above = bytes(8 * width)
        for y, whole in enumerate(pixels):
            members = [pixel for x, pixel in enumerate(whole) if number in (None, ADAM7[y % 8][x % 8])]
            bits = "".join(f"{sample:0{depth}b}" for pixel in members for sample in pixel)
            if bits:
                row = bytes(int(bits[i:i + 8].ljust(8, "0"), 2) for i in range(0, len(bits), 8))
                data += filtered(rng, row, above, step)
                above = row
    compressed = zlib.compress(data)
    return (b"\x89PNG\r\n\x1a\n"
            + chunk(b"IHDR", struct.pack(">IIBBBBB", width, height, depth, kind, 0, 0, is_interlaced))
            + (chunk(b"PLTE", b"".join(palette[:1 << depth])) if kind == INDEXED else b"")
            + (chunk(b"tRNS", transparency) if transparency else b"")
            + chunk(b"IDAT", compressed[:9]) + chunk(b"IDAT", compressed[9:]) + chunk(b"IEND", b""))

#!/usr/bin/env python3
"""Reads the program's PNGs with Python's zlib, and compares them with points worked out here."""
import struct
import zlib

from helpers import run_timed

FIRST_DRAGON_INK = 3


def paint(*options):
    done = run_timed("paint", "-o", "dragon.png", *options)
    assert done.returncode == 0, done.stderr


def painted():
    """Returns the pixels that have a dragon's ink, as x + yi."""
    with open("dragon.png", "rb") as file:
        data = file.read()
    chunks, at = {}, 8
    while at < len(data):
        end = at + 8 + int.from_bytes(data[at:at + 4], "big")
        assert zlib.crc32(data[at + 4:end]) == int.from_bytes(data[end:end + 4], "big")
        chunks[data[at + 4:at + 8]] = data[at + 8:end]
        at = end + 4

    width, height = struct.unpack(">II", chunks[b"IHDR"][:8])
    lines = zlib.decompress(chunks[b"IDAT"])
    assert len(lines) == (width + 1) * height
    row, pixels = bytes(width), set()
    for y in range(height):
        line = lines[y * (width + 1):(y + 1) * (width + 1)]
        assert line[0] == 2, "each row is filtered by the one above"
        row = [(above + byte) % 256 for above, byte in zip(row, line[1:])]
        assert max(row) < len(chunks[b"PLTE"]) // 3
        pixels.update(complex(x, -y) for x, ink in enumerate(row) if ink >= FIRST_DRAGON_INK)
    return pixels


def dragon(bits):
    points, place = {0j}, 1
    for _ in range(bits):
        points |= {point + place for point in points}
        place *= -1 + 1j
    return points


def coast(points):
    return {point for point in points if any(point + step not in points for step in (1, -1, 1j, -1j))}


def shape(points):
    corner = complex(min(point.real for point in points), min(point.imag for point in points))
    return {point - corner for point in points}


# At these sizes, each point is one pixel.
paint("--bits", "22", "--size", "4000")
assert shape(painted()) == shape(dragon(22))
paint("--bits", "18", "--size", "1000", "--outline")
assert shape(painted()) == shape(coast(dragon(18)))
paint("--bits", "12", "--size", "200", "--outline", "--shift", "(30, -7)", "--shift", "-1100")
shore = coast(dragon(12))
assert shape(painted()) == shape({point + shift for point in shore for shift in (30 - 7j, -2)})

# The largest counts take no longer than their pixels do, and a coast lies within its dragon.
for count in (2 ** 62, 2 ** 63 - 1):
    paint("--count", str(count), "--size", "300")
    land = painted()
    paint("--count", str(count), "--size", "300", "--outline")
    assert coast(land) <= painted() < land

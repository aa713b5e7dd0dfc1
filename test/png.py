#!/usr/bin/env python3
# Decodes the program's PNG files with zlib, and compares them with its PPM files.
import os
import struct
import subprocess
import zlib


def paint(name, size):
    command = [os.environ["PROGRAM"], "5", "4", "motif.ppm", name, "--size", str(size)]
    subprocess.run(command, check=True)
    with open(name, "rb") as file:
        return file.read()


def chunks(png):
    assert png[:8] == b"\x89PNG\r\n\x1a\n"
    at = 8
    while at < len(png):
        end = at + 8 + int.from_bytes(png[at : at + 4], "big")
        assert zlib.crc32(png[at + 4 : end]) == int.from_bytes(png[end : end + 4], "big")
        yield png[at + 4 : at + 8], png[at + 8 : end]
        at = end + 4


def as_ppm(png, size):
    header, *data, trailer = chunks(png)
    assert header == (b"IHDR", struct.pack(">IIBBBBB", size, size, 8, 2, 0, 0, 0))
    assert all(kind == b"IDAT" for kind, _ in data) and trailer == (b"IEND", b"")
    lines = zlib.decompress(b"".join(body for _, body in data))
    stride = 1 + 3 * size
    assert lines[::stride] == bytes(size)
    rows = (lines[at + 1 : at + stride] for at in range(0, len(lines), stride))
    return b"P6\n%d %d\n255\n" % (size, size) + b"".join(rows)


# Colors that share some channels make repeats of every length, and blends make every byte.
with open("motif.ppm", "w") as motif:
    motif.write("P3 2 2 255  0 0 0  0 0 255  0 255 255  255 0 90")

for size in [1, 2, 87, 1000]:
    assert as_ppm(paint("out.png", size), size) == paint("out.ppm", size)

# Four motifs take turns.
colors = {"red": (255, 0, 0), "green": (0, 255, 0), "blue": (0, 0, 255), "yellow": (255, 255, 0)}
for name, color in colors.items():
    with open(f"{name}.ppm", "w") as motif:
        motif.write("P3 1 1 255\n%d %d %d\n" % color)

words = "6 4 red.ppm out.png --next green.ppm --next blue.ppm --next yellow.ppm --size 100".split()
report = subprocess.run([os.environ["PROGRAM"], *words], check=True, stdout=subprocess.PIPE).stdout
assert report == b"Painted 100 x 100 pixels, of which 0 reached the limit of 1,000 reflections.\n"
with open("out.png", "rb") as file:
    pixels = as_ppm(file.read(), 100)[-30_000:]

places = [(50, 50), (50, 15), (70, 14), (80, 32), (19, 32)]
for (x, y), name in zip(places, ["red", "green", "blue", "yellow", "yellow"]):
    assert tuple(pixels[3 * (100 * y + x) :][:3]) == colors[name]

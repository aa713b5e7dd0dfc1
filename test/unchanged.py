#!/usr/bin/env python3
# Tuning mustn't change a byte. These digests are of the files and reports that the program gave
# before it was tuned, when it painted every sample by itself.
import hashlib
import os
import subprocess

flower = os.path.join(os.path.dirname(os.path.abspath(__file__)), "../motifs/flower.ppm")

with open("noise.ppm", "wb") as motif:
    motif.write(b"P6 512 512 255\n" + hashlib.shake_128(b"noise").digest(3 * 512 * 512))
with open("stripes.ppm", "w") as motif:
    motif.write("P3 3 1 255  240 0 0  0 120 0  0 0 60")

cases = [
    ("7 3", flower, "--size 14400", "png", "153f4ecbd6a32597"),
    ("5 4", flower, "--size 14400", "png", "137a38d5d199e10f"),
    ("3 7", flower, "--size 14400", "png", "b54c84db7eca670f"),
    ("8 8", flower, "--size 14400", "png", "63a89cbf558a1713"),
    ("6 4", "noise.ppm", "--size 14400", "png", "3efb9713161b7207"),
    ("4 5", "noise.ppm", "--size 1001", "ppm", "ce642c2abf0294f4"),
    ("8 3", "stripes.ppm", "--size 2999", "png", "67b68eee512acc9b"),
    ("7 3", flower, "--size 1500 --limit 25", "png", "ee0b34f7af68eccd"),
    ("40 3", flower, "--size 1000", "png", "1ba0ffafcde15108"),
    ("3 40", "noise.ppm", "--size 777", "png", "3d844f3c8eca0ece"),
    ("1000 3", flower, "--size 1615", "png", "fbf49131c869baf5"),
    ("5 4", flower, "--size 1", "png", "5b012bdee00d45a7"),
    # These two are newer. The first has the 8 x 8 samples that so many sides call for.
    ("1000 1000", flower, "--size 300", "png", "a5cd08312cbd10a6"),
    ("5 4", flower, "--size 10800", "png", "ca9045ee5d155f37"),
]

for counts, motif, options, ending, expected in cases:
    picture = f"out.{ending}"
    command = [os.environ["PROGRAM"], *counts.split(), motif, picture, *options.split()]
    digest = hashlib.sha256(subprocess.run(command, check=True, stdout=subprocess.PIPE).stdout)
    with open(picture, "rb") as file:
        while piece := file.read(1 << 20):
            digest.update(piece)
    os.remove(picture)
    assert digest.hexdigest()[:16] == expected, (counts, options, digest.hexdigest()[:16])

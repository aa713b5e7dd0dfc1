#!/usr/bin/env python3
# Times five four-foot posters. Run it in an empty folder, as `time_posters.py RUNS PROGRAM...`.
# The programs take turns, and each poster's median time is printed.
import hashlib
import math
import os
import statistics
import subprocess
import sys
import time

flower = os.path.join(os.path.dirname(os.path.abspath(__file__)), "../motifs/flower.ppm")

# Like a scanned drawing, this has smooth shading with grain on top.
with open("scan.ppm", "wb") as motif:
    motif.write(b"P6 512 512 255\n")
    for y in range(512):
        grain = hashlib.shake_128(b"%d" % y).digest(3 * 512)
        shades = (70 * math.sin(i // 3 / (17 + i % 3 * 5)) * math.cos(y / 23) for i in range(3 * 512))
        motif.write(bytes(int(130 + shade + noise % 40) for shade, noise in zip(shades, grain)))

posters = [("7 3", flower), ("5 4", flower), ("3 7", flower), ("8 8", flower), ("6 4", "scan.ppm")]


def seconds(program, counts, motif):
    start = time.perf_counter()
    command = [program, *counts.split(), motif, "poster.png", "--size", "14400"]
    subprocess.run(command, check=True, stdout=subprocess.DEVNULL)
    taken = time.perf_counter() - start
    os.remove("poster.png")
    return taken


runs, programs = int(sys.argv[1]), sys.argv[2:]
medians = {program: [] for program in programs}
for poster in posters:
    times = [[seconds(program, *poster) for program in programs] for _ in range(runs)]
    for program, its_times in zip(programs, zip(*times)):
        medians[program].append(statistics.median(its_times))

for program, times in medians.items():
    print(" + ".join(f"{t:.3f}" for t in times), f"= {sum(times):.3f} s for {program}")

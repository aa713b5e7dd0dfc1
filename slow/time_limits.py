#!/usr/bin/env python3
# Times a poster at many limits. Run it in an empty folder, as
# `time_limits.py PROGRAM SIDES MEETING SIZE LIMIT...`. Each limit takes turns with the default, and
# the best of three is printed, with how many times as long as the default's that is.
import os
import subprocess
import sys
import time

flower = os.path.join(os.path.dirname(os.path.abspath(__file__)), "../motifs/flower.ppm")
program, sides, meeting, size, *limits = sys.argv[1:]


def seconds(*options):
    start = time.perf_counter()
    command = [program, sides, meeting, flower, "poster.png", "--size", size, *options]
    subprocess.run(command, check=True, stdout=subprocess.DEVNULL)
    taken = time.perf_counter() - start
    os.remove("poster.png")
    return taken


for limit in limits:
    default, taken = map(min, zip(*[(seconds(), seconds("--limit", limit)) for _ in range(3)]))
    print(f"--limit {limit}: {taken:.2f} s, {taken / default:.1f} times {default:.2f} s", flush=True)

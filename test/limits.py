#!/usr/bin/env python3
# No limit may make a poster take more than five times as long as the default does. These run
# from a limit that nearly every pixel reaches to one that only the rim does. The digests are of the
# reports and files that the program gave when it found each such pixel by itself.
import hashlib
import os
import resource
import subprocess

flower = os.path.join(os.path.dirname(os.path.abspath(__file__)), "../motifs/flower.ppm")

digests = {
    0: "4b35b6938a0f15af",
    1: "83ecf311590dfb7d",
    5: "018c278961d58ad4",
    10: "44d0ec8e0533af94",
    20: "0c946d137aaeb6f0",
    30: "da59ba036f89fec3",
    45: "aa33a2dea47131b9",
    60: "d4bb7b34b3904eff",
    80: "3fc4b094ebe0b679",
    100: "03d5c2a1a39a8405",
    1000: "153f4ecbd6a32597",
}


# Returns the processor time, which other scripts disturb less than the clock's.
def paint(limit):
    command = [os.environ["PROGRAM"], "7", "3", flower, "out.png", "--size", "14400"]
    before = resource.getrusage(resource.RUSAGE_CHILDREN)
    result = subprocess.run([*command, "--limit", str(limit)], check=True, stdout=subprocess.PIPE)
    after = resource.getrusage(resource.RUSAGE_CHILDREN)
    with open("out.png", "rb") as file:
        assert hashlib.sha256(result.stdout + file.read()).hexdigest()[:16] == digests[limit], limit
    if limit == 10:
        assert b"of which 89104113 reached the limit of 10 reflections.\n" in result.stdout
    return after.ru_utime + after.ru_stime - before.ru_utime - before.ru_stime


# A machine's speed can change from one second to the next, so one that seems slow is timed again,
# each time beside the default.
default = paint(1000)
slow = {}
for limit in digests:
    ratios = [paint(limit) / default]
    while ratios[-1] > 5 and len(ratios) < 4:
        default = paint(1000)
        ratios.append(paint(limit) / default)
    if ratios[-1] > 5:
        slow[limit] = round(min(ratios), 1)

assert not slow, f"these limits took this many times as long: {slow}"

#!/usr/bin/env python3
# No limit may make a poster take more than five times as long as the default does.
import os
import resource
import subprocess

flower = os.path.join(os.path.dirname(os.path.abspath(__file__)), "../motifs/flower.ppm")


# Returns the report and the processor time, which other scripts disturb less than the clock's.
def paint(limit):
    command = [os.environ["PROGRAM"], "7", "3", flower, "out.png", "--size", "14400"]
    before = resource.getrusage(resource.RUSAGE_CHILDREN)
    result = subprocess.run([*command, "--limit", str(limit)], check=True, stdout=subprocess.PIPE)
    after = resource.getrusage(resource.RUSAGE_CHILDREN)
    return result.stdout, after.ru_utime + after.ru_stime - before.ru_utime - before.ru_stime


default = paint(1000)[1]
report, seconds = paint(10)
assert report.endswith(b"14400 pixels, of which 89104113 reached the limit of 10 reflections.\n")
assert seconds <= 5 * default, f"it took {seconds / default:.1f} times as long"

#!/usr/bin/env python3
# Checks the order of the motifs on real pictures. It finds the polygons by turning the central one
# around its corners, and reflects nothing.
import cmath
import math
import os
import subprocess

size = 3001
colors = [bytes([30 * i, 200 - 25 * i, 7]) for i in range(9)]
for i, color in enumerate(colors):
    with open(f"{i}.ppm", "wb") as motif:
        motif.write(b"P6 %d %d 255\n" % (1 + i, 9 - i) + color * (1 + i) * (9 - i))


def paint(sides, meeting, count, size):
    options = [word for i in range(1, count) for word in ("--next", f"{i}.ppm")]
    command = [os.environ["PROGRAM"], *options, str(sides), str(meeting), "0.ppm", "out.ppm"]
    return subprocess.run([*command, "--size", str(size)], capture_output=True, text=True)


# A motion of the disk (a, b) takes z to (a z + b) / (conj(b) z + conj(a)).
def then(first, second):
    (a, b), (c, d) = second, first
    return (a * c + b * d.conjugate(), a * d + b * c.conjugate())


def center_of(motion):
    return motion[1] / motion[0].conjugate()


def turn_around(point, angle):
    return then(then((1, -point), (cmath.exp(0.5j * angle), 0)), (1, point))


def check_corners(sides, meeting, count):
    assert paint(sides, meeting, count, size).returncode == 0
    with open("out.ppm", "rb") as file:
        pixels = file.read()[-3 * size * size:]

    def motif_at(z):
        at = 3 * (int((1 - z.imag) * size / 2) * size + int((1 + z.real) * size / 2))
        return colors.index(pixels[at:at + 3])

    a, b = math.pi / sides, math.pi / meeting
    reach = math.sqrt(math.cos(a + b) / math.cos(a - b))
    corners = [1j * reach * cmath.exp(1j * a * (2 * k + 1)) for k in range(sides)]
    rings = [[turn_around(corner, 2 * b * k) for k in range(meeting)] for corner in corners]

    # The first corner is at the left end of the top side.
    assert motif_at(0j) == 0 and motif_at(center_of(rings[0][1])) == 1
    polygons, seen, checked = [(1, 0j)], set(), 0
    for polygon in polygons:
        for ring in rings:
            around = [then(turn, polygon) for turn in ring]
            centers = [center_of(motion) for motion in around]

            # Any nearer to the rim, a polygon may not cover the whole pixel at its center.
            if max(map(abs, centers)) > 1 - 8 / size:
                continue
            motifs = [motif_at(center) for center in centers]
            steps = {(motifs[k] - motifs[k - 1]) % count for k in range(meeting)}
            assert steps in ({1}, {count - 1}), (sides, meeting, centers, motifs)
            checked += 1
            for motion, center in zip(around, centers):
                key = (round(center.real, 6), round(center.imag, 6))
                if key not in seen:
                    seen.add(key)
                    polygons.append(motion)

    assert checked >= sides, (sides, meeting, checked)
    print(sides, meeting, count, "had", checked, "corners in order")


for counts in [(5, 4, 2), (3, 8, 2), (8, 3, 3), (4, 6, 3), (6, 4, 4)]:
    check_corners(*counts)
for count in range(5, 9):
    check_corners(4, count, count)

os.remove("out.ppm")
for sides, meeting in [(7, 3), (8, 3), (5, 4), (6, 4), (5, 6), (4, 6), (3, 840), (4, 126)]:
    fitting = [n for n in range(1, 9) if meeting % n == 0 and (n < 3 or sides % 2 == 0)]
    ending = f"Numbers of motifs that fit: {', '.join(map(str, fitting))}\n"
    for count in range(1, 10):
        result = paint(sides, meeting, count, 1)
        if count in fitting:
            assert result.returncode == 0
            os.remove("out.ppm")
        else:
            assert result.returncode == 2 and result.stderr.endswith(ending), result
            assert not os.path.exists("out.ppm")

#!/usr/bin/env python3
# Reads recipes back as README.md says to, and pastes them into real shells.
import os
import string
import subprocess
import zlib

os.mkdir("commands")
os.symlink(os.path.abspath(os.environ["PROGRAM"]), "commands/tilings")
os.environ["PATH"] = os.path.abspath("commands") + ":" + os.environ["PATH"]

read_back = {
    "ppm": "head -n 2 poster.ppm | sed -n 's/^# //p'",
    "png": """python3 -c 'import sys; b = sys.stdin.buffer.read(1 << 20)
if b[37:41] == b"iTXt": print(b[53:41 + int.from_bytes(b[33:37], "big")].decode())' < poster.png""",
}


def output_of(*command):
    return subprocess.run(command, check=True, stdout=subprocess.PIPE).stdout


def contents(name):
    with open(name, "rb") as file:
        return file.read()


# Each has its own colors, so that a mix-up shows.
def make_motifs(names):
    for i, name in enumerate(names):
        os.makedirs(os.path.dirname(name) or ".", exist_ok=True)
        with open(name, "w") as motif:
            motif.write(f"P3 2 1 255  {30 * i} 0 9  0 {30 * i} 200")


def with_recipe(bare, line):
    if bare.startswith(b"P6\n"):
        return b"P6\n# " + line + b"\n" + bare[3:]
    chunk = b"iTXtComment\0\0\0\0\0" + line
    size, crc = (len(chunk) - 4).to_bytes(4, "big"), zlib.crc32(chunk).to_bytes(4, "big")
    return bare[:33] + size + chunk + crc + bare[33:]


def check_pasting(names, *options):
    words = [*options, *(f"--next={name}" for name in names[1:]), "--", "4", "840", names[0]]
    for ending, reader in read_back.items():
        picture = f"poster.{ending}"
        report, bare = output_of("tilings", *words, picture), contents(picture)
        assert output_of("sh", "-c", reader) == b""

        printed = output_of("tilings", "--recipe", *words, picture)
        line = output_of("sh", "-c", reader).removesuffix(b"\n")
        assert printed == report + b"Recipe: " + line + b"\n", printed
        assert contents(picture) == with_recipe(bare, line)

        for shell in ["sh", "bash"]:
            again = f"again.{ending}"
            pasted = subprocess.run(shell, input=line + b" " + again.encode(), capture_output=True)
            assert pasted.stdout == report and contents(again) == bare, pasted
            os.remove(again)


# The library escapes a byte that isn't UTF-8 as a character like U+10FEE9.
names = ["-", "--size", "-l'été vert", "\U0010fee9", "\u202e\u2028\xa0", " ", "$(exit 1)", "{a,b}"]
names = [name + ".ppm" for name in names] + ["--recipe", "-5", "--", "7", "if", "a=b", "~", "#"]
names += [f"{c}x{c}" for c in string.punctuation if c != "/"]
for at in range(0, len(names), 4):
    make_motifs(names[at : at + 4])
    check_pasting(names[at : at + 4], "--size=040", "--limit", "+9", "--strip-height", "3")

# A link is the same motif, so it's as if that were given once.
os.link("7", "hard")
os.symlink("7", "soft")
output_of("tilings", "8", "3", "7", "once.png", "--recipe")
output_of("tilings", "8", "3", "7", "thrice.png", "--recipe", "--next", "hard", "--next", "soft")
assert contents("once.png") == contents("thrice.png")

# A long recipe has eight long paths, with four bytes for each quote.
long_names = ["/".join(["'" * 250] * 3) + f"/{i}" for i in range(8)]
make_motifs(long_names)
check_pasting(long_names, "--size", "40", "--limit", str(2**56))

for name in [b"caf\xe9.ppm", b"a\nb.ppm", b"a\x7f.ppm", "a\x85.ppm".encode()]:
    make_motifs([name])
    for motifs in [[name, "refused.png"], ["7", "refused.png", "--next", name]]:
        before = sorted(os.listdir())
        result = subprocess.run(["tilings", "5", "4", *motifs, "--recipe"], capture_output=True)
        assert result.returncode == 2 and b"can't go in a recipe" in result.stderr, result
        assert result.stdout == b"" and sorted(os.listdir()) == before

    output_of("tilings", "5", "4", name, "accepted.png", "--size", "1")

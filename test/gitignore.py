#!/usr/bin/env python3
"""Draws .gitignore files for a tree, and checks that a rename changes just what git sees."""
import itertools
import os
import random
import subprocess

FOLDERS = [b"/".join(names) for n in range(4) for names in itertools.product([b"a", b"b"], repeat=n)]
NAMES = [b"x.js", b"y.js", b"caf\xe9.js"]
PATTERNS = NAMES + b"* *.js ?.js [xz].js a b a/ b/ */ /a /x.js a/b a/x.js a/* a/** **/b */y.js".split()


def draw_rules(draw):
    lines = [draw.choice([b"", b"!"]) + draw.choice(PATTERNS) for _ in range(draw.randint(1, 3))]
    mark = draw.choice([b"", b"", b"\xef\xbb\xbf"])
    return mark + draw.choice([b"\n", b"\r\n", b"  \n# a comment\n"]).join(lines + [b""])


def write(path, contents):
    os.makedirs(os.path.dirname(path), exist_ok=True)
    with open(path, "wb") as file:
        file.write(contents)


def read(path):
    with open(path, "rb") as file:
        return file.read()


draw = random.Random(1)
paths = []
for tree in range(40):
    for folder in FOLDERS:
        folder = os.path.join(b"tree%d" % tree, folder)
        if draw.random() < 0.5:
            write(os.path.join(folder, b".gitignore"), draw_rules(draw))
        for name in NAMES:
            paths.append(os.path.join(folder, name))
            write(paths[-1], b"cart")

write("./.gitignore", b"y.js\n")
write(
    "./.spoken-rename.json",
    b'{"helpers": [{"name": "web", "files": ["*.js"], "styles": ["camel"]}], "check": ["true"]}',
)
subprocess.run([os.environ["PROGRAM"], "cart to basket"], stdin=subprocess.DEVNULL, check=True)

subprocess.run(["git", "init", "--quiet"], check=True)
listed = subprocess.check_output("git ls-files -z --others --exclude-per-directory=.gitignore".split())
seen = set(listed.split(b"\0"))
wrong = [path for path in paths if (read(path) == b"basket") != (path in seen)]
assert not wrong, f"git disagrees about {len(wrong)} of {len(paths)} files, such as {wrong[0]}"

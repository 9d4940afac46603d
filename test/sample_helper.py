#!/usr/bin/env python3
"""Checks that the sample helper renames just what Python's own parser takes for the name."""
import ast
import itertools
import json
import keyword
import pathlib
import subprocess
import sys

HELPER = pathlib.Path(__file__).resolve().parent.parent / "helpers" / "python_names.py"

PIECES = [
    "tax", "é", "{{tax}}", "{tax}", "{{{tax}}}", "{tax!r}", "{tax!=r}", "{r!r:tax}", "{r:{tax}.{r}}",
    "{r[tax:tax]}", "{r['tax}:']}", "{ {tax: r}[tax] }", "{f'tax {tax}'}", "{tax if r else None}",
    "\\\\{tax}", "\\N{DIGIT ONE}", "\\\\N{tax}",
]
STRINGS = ['f"%s"', 'F"""\n%s\n"""', 'Rf"%s"', '"%s"']
STATEMENTS = """
for tax in r:  # tax
    if tax is not None and True: continue
    elif r: break
    else: pass
    raise
"""


class Renamer(ast.NodeTransformer):
    def visit_Name(self, node):
        return ast.Name(NEW_NAMES.get(node.id, node.id), node.ctx)


NEW_NAMES = {name: f"{name}_2" for name in ["tax", "r", "ONE", *keyword.kwlist]}
lines = [
    string % "".join(pieces)
    for string in STRINGS
    for pieces in itertools.product(PIECES, repeat=2)
    if not (string.startswith("R") and "\\N{DIGIT ONE}" in pieces)  # Raw, that isn't Python.
]
before = ("\n".join(lines) + STATEMENTS).encode()
pathlib.Path("sample.py").write_bytes(before)

renames = [
    {"id": id, "spellings": [{"style": "snake", "from": old, "to": new}]}
    for id, (old, new) in enumerate(NEW_NAMES.items())
]
question = json.dumps({"renames": renames, "files": ["sample.py"]}).encode()
reply = json.loads(subprocess.check_output([sys.executable, HELPER], input=question))

after = bytearray(before)
for edit in sorted(reply["edits"], key=lambda edit: -edit["start"]):
    place = slice(edit["start"], edit["start"] + len(edit["from"]))
    assert after[place] == edit["from"].encode(), edit
    after[place] = edit["to"].encode()

expected = Renamer().visit(ast.parse(before))
for right, made in zip(expected.body, ast.parse(after).body, strict=True):
    assert ast.dump(made) == ast.dump(right), f"{ast.unparse(made)} isn't {ast.unparse(right)}"

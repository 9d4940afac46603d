#!/usr/bin/env python3
"""A sample helper. It renames Python's names, and leaves its strings and comments alone.

Before Python 3.12, that leaves out the names inside f-strings too.
"""
import io
import json
import keyword
import sys
import tokenize


def names_in(path):
    """Yields each name in the file, with its byte offset."""
    with open(path, "rb") as file:
        data = file.read()

    # With a letter in place of each byte outside ASCII, a column is a count of bytes.
    start = 3 if data.startswith(b"\xef\xbb\xbf") else 0
    masked = bytes(byte if byte < 128 else ord("x") for byte in data[start:]).decode("ascii")
    lines = io.StringIO(masked, newline="").readlines()
    line_starts = [start]
    for line in lines:
        line_starts.append(line_starts[-1] + len(line))

    for token in tokenize.generate_tokens(iter(lines).__next__):
        if token.type == tokenize.NAME:
            offset = line_starts[token.start[0] - 1] + token.start[1]
            yield offset, data[offset : offset + len(token.string)]


def main():
    question = json.load(sys.stdin)
    wanted = {}
    for rename in question["renames"]:
        for spelling in rename["spellings"]:
            wanted.setdefault(spelling["from"].encode(), []).append((rename["id"], spelling))

    edits, collisions = [], []
    for path in question["files"]:
        for offset, name in names_in(path):
            for rename, spelling in wanted.get(name, []):
                about = {"rename": rename, "file": path}
                if keyword.iskeyword(spelling["to"]):
                    collisions.append(about)
                edits.append({**about, "start": offset, "from": spelling["from"], "to": spelling["to"]})

    json.dump({"edits": edits, "collisions": collisions}, sys.stdout)


main()

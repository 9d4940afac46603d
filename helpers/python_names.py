#!/usr/bin/env python3
"""A sample helper. It renames Python's names, and leaves its text, comments and reserved words alone.

It takes the soft keywords, such as `match` and `case`, for names wherever they stand.
"""
import io
import json
import keyword
import re
import sys
import tokenize


# What can end an f-string's expression, and the strings and operators that only look as if they do.
MARKS = re.compile(r'''("""|\'\'\'|"|').*?\1|!=|[][(){}:!]''', re.DOTALL)


def expression_end(string, start):
    depth = 0
    for mark in MARKS.finditer(string, start):
        if depth == 0 and mark[0] in ("}", ":", "!"):
            return mark.start()
        depth += (mark[0] in ("(", "[", "{")) - (mark[0] in (")", "]", "}"))
    raise SyntaxError(f"unclosed field in {string}")


def expressions_in(string):
    """Yields the start and end of each expression in a string token that's an f-string.

    From Python 3.12 on, the tokenizer takes f-strings apart itself.
    """
    prefix = re.match("[a-zA-Z]*", string)[0].lower()
    if "f" not in prefix:
        return

    marks = re.compile(r"[{}]" if "r" in prefix else r"\\\\|\\N\{.*?\}|[{}]")
    at = open_fields = 0
    while mark := marks.search(string, at):
        at = mark.end()
        if mark[0] == "}" and open_fields > 0:
            open_fields -= 1
        elif mark[0] == "{" and open_fields == 0 and string[at] == "{":
            at += 1
        elif mark[0] == "{":
            open_fields += 1
            at = expression_end(string, at)
            yield mark.end(), at


def name_spans(code, offset):
    """Yields the start and end of each name in the code, which itself starts at `offset`."""
    lines = io.StringIO(code, newline="").readlines()
    line_starts = [offset]
    for line in lines:
        line_starts.append(line_starts[-1] + len(line))

    for token in tokenize.generate_tokens(iter(lines).__next__):
        if token.type not in (tokenize.NAME, tokenize.STRING) or keyword.iskeyword(token.string):
            continue
        at = line_starts[token.start[0] - 1] + token.start[1]
        if token.type == tokenize.NAME:
            yield at, at + len(token.string)
        else:
            for start, end in expressions_in(token.string):
                yield from name_spans(f"({token.string[start:end]})", at + start - 1)


def name_on_disk(path):
    """In a question, U+10FE00 plus a byte stands for that byte of a name that isn't UTF-8."""
    return b"".join(
        bytes([ord(c) & 0xFF]) if "\U0010fe80" <= c <= "\U0010feff" else c.encode() for c in path
    )


def names_in(path):
    """Yields each name in the file, with its byte offset."""
    with open(name_on_disk(path), "rb") as file:
        data = file.read()

    # With a letter in place of each byte outside ASCII, a column is a count of bytes.
    first = 3 if data.startswith(b"\xef\xbb\xbf") else 0
    masked = bytes(byte if byte < 128 else ord("x") for byte in data[first:]).decode("ascii")
    for start, end in name_spans(masked, first):
        yield start, data[start:end]


def main():
    question = json.load(sys.stdin)
    wanted = {}
    for rename in question["renames"]:
        for spelling in rename["spellings"]:
            wanted.setdefault(spelling["from"].encode(), []).append((rename["id"], spelling))

    edits, collisions = [], []
    for path in question["files"]:
        for offset, name in names_in(path):
            for rename, spelling in wanted.get(name, []):
                about = {"rename": rename, "file": path}
                if keyword.iskeyword(spelling["to"]):
                    collisions.append(about)
                edits.append({**about, "start": offset, "from": spelling["from"], "to": spelling["to"]})

    json.dump({"edits": edits, "collisions": collisions}, sys.stdout)


main()

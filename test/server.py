#!/usr/bin/env python3
"""Checks that a helper may leave a server running, which holds the helper's streams."""
import json
import os
import pathlib
import subprocess

EDIT = {"rename": 0, "file": "a.py", "start": 0, "from": "cart", "to": "basket"}
ANSWER = f"echo '{json.dumps({'edits': [EDIT]})}'"
SUCCESS = "Renamed cart to basket, in 1 file. The check passed.\n"


def until(name):
    """Shell code that waits for a file to be made, for 20 seconds at most."""
    return f"for _ in $(seq 200); do [ -e {name} ] && break; sleep 0.1; done"


def rename(script, *other_helpers):
    helper = {"name": "code", "files": ["*.py"], "styles": ["snake"], "command": ["sh", "-c", script]}
    settings = {"helpers": [helper, *other_helpers], "check": ["true"]}
    pathlib.Path(".spoken-rename.json").write_text(json.dumps(settings))
    pathlib.Path("a.py").write_text("cart = 1\n")
    command = [os.environ["PROGRAM"], "cart to basket"]
    return subprocess.run(command, input="", capture_output=True, text=True, timeout=15).stdout


try:
    assert rename(f"cat > /dev/null; ({until('stop')}) & {ANSWER}") == SUCCESS

    # What the server prints later is no part of the answer, and doesn't make up for a missing one.
    assert rename(f"({until('stop')}; {ANSWER}) &") == (
        "The code helper gave an answer that I can't read.\nNothing was changed.\n"
    )
    assert rename(f"({until('stop')}) & {ANSWER}; exit 1") == (
        "The code helper failed.\nNothing was changed.\n"
    )

    # It outlives the run, and can still print, even while the next run's helper is answering.
    assert rename(f"({until('next')}; seq 100 && seq 100 >&2 && touch alive) & {ANSWER}") == SUCCESS
    assert rename(f"{ANSWER}; touch next; {until('alive')}") == SUCCESS
    assert os.path.exists("alive")

    # It may start to print while the built-in helper is still at work.
    pathlib.Path("long.txt").write_text("xcartx " * 10_000_000)
    text = {"name": "text", "files": ["*.txt"], "styles": ["snake", "kebab"]}
    assert rename(f"(sleep 0.3; echo listening) & {ANSWER}", text) == SUCCESS
    os.remove("long.txt")

    # It may hold the input too, with more of the question unread than a pipe has room for.
    for n in range(1000):
        pathlib.Path(f"{'long' * 50}{n}.py").touch()
    assert rename(f"exec 3<&0; ({until('stop')}) <&3 & {ANSWER}") == SUCCESS
finally:
    pathlib.Path("stop").touch()

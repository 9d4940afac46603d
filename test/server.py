#!/usr/bin/env python3
"""Checks that a helper may leave a server running, which holds the helper's streams."""
import json
import os
import pathlib
import subprocess

EDIT = {"rename": 0, "file": "a.py", "start": 0, "from": "cart", "to": "basket"}
ANSWER = f"echo '{json.dumps({'edits': [EDIT]})}'"
SUCCESS = "Renamed cart to basket, in 1 file. The check passed.\n"

# Each server runs until this script ends, or for 30 seconds.
WAIT = "for _ in $(seq 300); do [ -e stop ] && break; sleep 0.1; done"


def rename(script):
    helper = {"name": "code", "files": ["*.py"], "styles": ["snake"], "command": ["sh", "-c", script]}
    settings = {"helpers": [helper], "check": ["true"]}
    pathlib.Path(".spoken-rename.json").write_text(json.dumps(settings))
    pathlib.Path("a.py").write_text("cart = 1\n")
    command = [os.environ["PROGRAM"], "cart to basket"]
    return subprocess.run(command, input="", capture_output=True, text=True, timeout=10).stdout


try:
    assert rename(f"cat > /dev/null; ({WAIT}) & {ANSWER}") == SUCCESS
finally:
    pathlib.Path("stop").touch()

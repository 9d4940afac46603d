#!/bin/sh
# Tries the built program, $PROGRAM, in an empty folder.
set -eu

echo '{"helpers": [{"name": "python", "files": ["*.py"], "styles": ["snake"]}], "check": ["true"]}' > .spoken-rename.json
echo 'cart = 1' > a.py
test "$("$PROGRAM" cart to basket)" = "Renamed cart to basket, in 1 file. The check passed."
test "$(cat a.py)" = 'basket = 1'

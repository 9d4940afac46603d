#!/bin/sh
# Cancels and redoes a rename whose helper can only be asked once, and whose second check fails.
set -eu
. "$(dirname "$0")/common.sh"

mkdir project
cd project
cat > .spoken-rename.json <<'END'
{
  "helpers": [
    {"name": "slow", "files": ["*.py"], "styles": ["snake"], "command": ["sh", "helper.sh"]},
    {"name": "web", "files": ["*.js"], "styles": ["camel", "screaming"]}
  ],
  "check": ["sh", "check.sh"]
}
END
cat > helper.sh <<'END'
if ! grep -q cart; then echo '{"edits": [], "collisions": []}'; exit 0; fi
[ -e .asked ] && exit 1
: > .asked
echo '{"edits": [{"rename": 0, "file": "a.py", "start": 0, "from": "cart", "to": "basket"}]}'
END
cat > check.sh <<'END'
echo >> .checks
[ $(wc -l < .checks) -eq 2 ] && exit 1
grep -q 'repeat(cart, CART)' b.js && exit 0
cmp a.py a.py.want && cmp b.js b.js.want
END
printf 'cart = 1\r\n' > a.py
printf 'basket = 1\r\n' > a.py.want
printf 'redo(cart, CART)' > b.js
printf 'redo(basket, BASKET)' > b.js.want

says 0 'Renamed cart to basket, in 2 files. The check passed.' cart to basket
says 0 'Nothing is left to redo.' redo
says 0 'Restored 2 files.' stop
says 1 'The check failed.
Restored 2 files.' redo
says 0 'Put the rename back, in 2 files. The check passed.' Redo that.
says 0 'Restored 2 files.' cancel
says 0 'Renamed redo to repeat, in 1 file. The check passed.' redo to repeat
says 0 'Nothing is left to redo.' redo

#!/bin/sh
# Counts 900 relatives in 5,000 files and one of 8 MB, and then renames them.
set -eu
. "$(dirname "$0")/common.sh"

mkdir project
cd project
make_large_project 5 'cart = get_cart_{n % 900}()' 225000 'value = get_cart_{n // 250}() + 1'
sed s/cart/basket/ huge.py > ../wanted.py

helper='{"name": "python", "files": ["*.py"], "styles": ["snake", "pascal", "screaming"]}'
echo "{\"helpers\": [$helper], \"check\": [\"true\"]}" > .spoken-rename.json

said=$(timeout -s KILL 60 "$PROGRAM" cart to basket < /dev/null 2> ../log)
[ "$said" = "Renamed cart to basket, in 1,000 files. The check passed.
I left cart in 900 other names, first in get cart 0 on line 1 of huge dot py.
To include longer names, say everywhere after that rename." ]
[ "$(grep -c '^Left cart in get_cart_' ../log)" = 900 ]

said=$(timeout -s KILL 60 "$PROGRAM" cart to basket everywhere < /dev/null 2> /dev/null)
[ "$said" = "Renamed cart to basket, in 1,001 files. The check passed." ]
cmp ../wanted.py huge.py
if grep -rq --include '*.py' cart .; then echo "an old name is left"; exit 1; fi

# A page of 25 MB that two helpers share, with 900 class names, beside a 10 MB embedded image.
mkdir ../site
cd ../site
python3 - <<'END_OF_PYTHON'
with open("a.html", "w") as file:
    file.writelines(f'<p class="cart-item-{n % 900}" onclick="show(cart)">\n' for n in range(500000))
END_OF_PYTHON
sed s/cart/basket/g a.html > ../wanted.html
python3 -c 'print(";base64," + "9Cart+cart/" * 900000)' | tee -a ../wanted.html >> a.html

web='{"name": "web", "files": ["*.html"], "styles": ["camel", "pascal"]}'
css='{"name": "css", "files": ["*.html"], "styles": ["kebab"]}'
echo "{\"helpers\": [$web, $css], \"check\": [\"true\"]}" > .spoken-rename.json

said=$(timeout -s KILL 60 "$PROGRAM" cart to basket everywhere < /dev/null 2> /dev/null)
[ "$said" = "Renamed cart to basket, in 1 file. The check passed." ]
cmp ../wanted.html a.html

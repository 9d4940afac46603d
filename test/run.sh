#!/bin/sh
# Tries the built program, $PROGRAM, with real helpers, signals and files, in an empty folder.
set -eu
. "$(dirname "$0")/common.sh"

helper=$(cd "$(dirname "$0")/../helpers" && pwd)/python_names.py
mkdir -p project/web
cd project

settings() {
  cat > .spoken-rename.json <<END
{
  "helpers": [
    {"name": "python", "files": ["*.py"], "styles": ["snake", "screaming"], "command": ["python3", "$helper"]},
    {"name": "web", "files": ["*.js"], "styles": ["camel"]}
  ],
  "check": ["sh", "-c", "$1"]
}
END
}

is_as_before() { diff -r -x '.spoken-rename*' . ../before; }

wait_for_file() {
  for _ in $(seq 300); do
    [ -s "$1" ] && return
    sleep 0.1
  done
  echo "$1 never came"
  exit 1
}

printf '\357\273\277CART_ID = "\303\251"; cart_id = CART_ID  # cart_id\r\nprint(cart_id)' > shop.py
printf 'show(cartId, "\377")\n' > web/shop.js
chmod 750 shop.py
cp -a . ../before

# A rename keeps every other byte and an ordinary mode, and a cancel gives it all back.
settings 'python3 shop.py'
says 0 'Renamed cart id to basket id, in 2 files. The check passed.' cart id to basket id
printf '\357\273\277BASKET_ID = "\303\251"; basket_id = BASKET_ID  # cart_id\r\nprint(basket_id)' | cmp - shop.py
printf 'show(basketId, "\377")\n' | cmp - web/shop.js
cp -a . ../renamed
says 0 'Restored 2 files.' cancel
is_as_before
[ "$(stat -c %a shop.py)" = 750 ]

# A redo gives the same bytes again, unless the new name has come into use.
sleep 0.1
echo basketId > web/new.js
says 1 "I can't put the rename back, because the new name is already on line 1 of new dot js in web.
Nothing was changed." redo
rm web/new.js
says 0 'Put the rename back, in 2 files. The check passed.' redo
diff -r -x '.spoken-rename*' . ../renamed
[ "$(stat -c %a shop.py)" = 750 ]
says 0 'Restored 2 files.' cancel

# What the check builds has the new name, but doesn't stop a redo.
settings 'cp web/shop.js built.js'
says 1 'Renamed cart id to basket id, in 2 files. The check passed.
Look at built dot js, which changed during the check.' cart id to basket id
says 0 'Restored 2 files.' cancel
says 0 'Put the rename back, in 2 files. The check passed.' redo
says 0 'Restored 2 files.' cancel
rm built.js
settings 'python3 shop.py'
is_as_before

says 1 'Nothing was changed.
Skipped cart id to class, because a helper found a name collision in shop dot py.' cart id to class

says 1 'The check failed.
Restored 1 file.' print to shout
grep -q NameError .spoken-rename/check.log
is_as_before

# After an undo, Python doesn't go on using what it cached of a renamed file of the same size.
mkdir cached
echo 'left = 1' > cached/sides.py
load='env -u PYTHONDONTWRITEBYTECODE python3 -c'
settings "$load 'import cached.sides'; false"
says 1 'The check failed.
Restored 1 file.' left to west
$load 'from cached.sides import left'
rm -r cached

# A check that's killed hasn't passed.
settings 'kill -KILL $$'
says 1 'The check failed.
Restored 2 files.' cart id to basket id
is_as_before

# A save that's under way isn't lost: its file is asked about again when it's over.
settings true
{ echo started > ../saving; sleep 1; echo 'hide(cartId)'; } >> web/shop.js &
wait_for_file ../saving
says 0 'Renamed cart id to basket id, in 2 files. The check passed.' cart id to basket id
wait
says 0 'Restored 2 files.' cancel
printf 'show(cartId, "\377")\nhide(cartId)\n' | cmp - web/shop.js
cp ../before/web/shop.js web/

# However a run is stopped, its check and all that the check started are stopped too.
settings 'sleep 60 & echo $! > ../sleeper; wait'
mkfifo ../voice
for way in word signal terminal kill; do
  rm -f ../sleeper
  "$PROGRAM" cart id to basket id < ../voice > ../out 2> /dev/null &
  running=$!
  exec 3> ../voice
  wait_for_file ../sleeper
  grep -q basketId web/shop.js
  case $way in
    word) echo cancel >&3 ;;
    signal) kill -TERM $running ;;
    terminal) "$PROGRAM" cancel > /dev/null ;;
    kill) kill -KILL $running ;;
  esac

  wait $running 2> /dev/null && { echo "$way: the run succeeded"; exit 1; }
  exec 3>&-
  if [ $way = kill ]; then
    says 0 'Restored 2 files.' cancel
  else
    printf 'Canceled.\nRestored 2 files.\n' | cmp - ../out
    if kill -0 "$(cat ../sleeper)" 2> /dev/null; then echo "$way: the check lives on"; exit 1; fi
  fi
  is_as_before
done

# The sample helper renames the names in an f-string, and neither its text nor a reserved word.
settings true
echo 'if PASS: pass; f"tax {tax}"' > sample.py
says 0 'Renamed tax to duty, and pass to ticket, in 1 file. The check passed.' tax to duty, pass to ticket
echo 'if TICKET: pass; f"tax {duty}"' | diff - sample.py

# It finds a file whose name isn't UTF-8.
echo 'rate = 1' > "$(printf 'caf\351.py')"
says 0 'Renamed rate to ratio, in 1 file. The check passed.' rate to ratio

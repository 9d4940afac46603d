#!/bin/sh
# Carries 20 renames through 5,000 files and one of 8 MB, takes them back, and redoes them.
set -eu
. "$(dirname "$0")/common.sh"

mkdir project
cd project
make_large_project 10 'old_name_{n // 10 % 20} = 1' 250000 'value = old_name_{n % 20} + 1'
cp -a . ../before

# Two helpers give every edit, so each has to be merged.
helper='{"name": "python", "files": ["*.py"], "styles": ["snake", "pascal", "screaming"]}'
echo "{\"helpers\": [$helper, $helper], \"check\": [\"true\"]}" > .spoken-rename.json

said=$(for n in $(seq 0 19); do echo "old name $n to new name $n"; done | "$PROGRAM" 2> /dev/null)
[ "$said" = "Renamed 20 names, in 501 files. The check passed." ]
sed s/old_name/new_name/ ../before/huge.py | cmp - huge.py
if grep -rq --include '*.py' old_name .; then echo "an old name is left"; exit 1; fi

cp -a . ../renamed
[ "$("$PROGRAM" cancel)" = "Restored 501 files." ]
diff -r -x '.spoken-rename*' . ../before

said=$("$PROGRAM" redo < /dev/null 2> /dev/null)
[ "$said" = "Put the rename back, in 501 files. The check passed." ]
diff -r -x '.spoken-rename*' . ../renamed
[ "$("$PROGRAM" cancel)" = "Restored 501 files." ]
diff -r -x '.spoken-rename*' . ../before

# One helper replaces that whole file in one edit, which overlaps each of the other's edits.
cat > ../whole.py <<'END'
import json
text = open("huge.py").read()
edit = {"rename": 0, "file": "huge.py", "start": 0, "from": text, "to": text.replace("value", "sum")}
print(json.dumps({"edits": [edit]}))
END
whole='{"name": "whole", "files": ["huge.py"], "styles": ["snake"], "command": ["python3", "../whole.py"]}'
echo "{\"helpers\": [$helper, $whole], \"check\": [\"true\"]}" > .spoken-rename.json

said=$(timeout -s KILL 40 "$PROGRAM" value to sum < /dev/null 2> /dev/null) || true
[ "$said" = "Nothing was changed.
Skipped value to sum, because overlapping edits disagree in huge dot py." ]

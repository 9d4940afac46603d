# What the shell scripts here share. They source it, and it's no test itself.

# says CODE TEXT WORD... runs the program, and compares its exit code and output.
says() {
  expected="$1 $2"
  shift 2
  code=0
  out=$("$PROGRAM" "$@" < /dev/null 2> ../err) || code=$?
  [ "$code $out" = "$expected" ] || { echo "$*: expected '$expected', got '$code $out'"; exit 1; }
}

# make_large_project STEP LINE HUGE_COUNT HUGE_LINE makes 5,000 Python files, of which one in STEP
# ends with LINE, and huge.py, which has HUGE_COUNT of HUGE_LINE. Both lines are Python's f-strings,
# where n is the number of the file, or of the line in huge.py.
make_large_project() {
  python3 - <<END
import os
filler = "def total(items): return sum(item.price for item in items)\n" * 80
for n in range(5000):
    os.makedirs(f"part{n % 50}", exist_ok=True)
    with open(f"part{n % 50}/file{n}.py", "w") as file:
        file.write(filler + (f"$2\n" if n % $1 == 0 else ""))
with open("huge.py", "w") as file:
    file.writelines(f"$4  # filler\n" for n in range($3))
END
}

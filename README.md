# One Spoken Rename

Carries a dictated list of renames through a mixed-language project. It spells each name in every
naming style, asks all the language helpers at once, merges their edits and runs your check. Then it
says what happened in a few sentences that suit a speech synthesizer. "Cancel" undoes all of it.

Build it with `stet release -o out/spoken-rename`, and put `out` on your PATH.

## Try it
In an empty folder:

    cat > .spoken-rename.json <<'END'
    {
      "helpers": [
        {"name": "python", "files": ["*.py"], "styles": ["snake", "pascal", "screaming"]},
        {"name": "web", "files": ["*.{js,ts}"], "styles": ["camel", "pascal", "screaming"]}
      ],
      "check": ["python3", "shop.py"]
    }
    END
    echo 'customer_id = 7; cart = []; total = 0' > shop.py
    echo 'show(customerId, CUSTOMER_ID)' > shop.js
    spoken-rename customer id to client id and cart to total

It says:

    Renamed customer id to client id, in 2 files. The check passed.
    Skipped cart to total, because the new name is already on line 1 of shop dot py.
    To allow a name collision, say anyway after that rename.

Then `spoken-rename cancel` says `Restored 2 files.`

## What to say
Run it in the project's top folder. With no words, it reads the list from standard input, up to a
line that says "go".

| Say | To |
|-|-|
| `cart to basket and order to sale` | make several renames. "Then", a comma, a period or a new line also parts them |
| `time literal to live to lifetime` | use "to", "and", "then", "rename", "anyway" or "literal" in a name |
| `cart to basket anyway` | allow a new name that's already used, as when you repair a half-finished rename |
| `cancel`, `undo` or `stop` | undo the latest run, even after a crash. While one is going, say it on that run's input or in another terminal, or press Ctrl-C |
| `keep` | keep the files as they are after an interrupted run, and give up undoing it |

A cancel leaves alone any file that has changed since it was renamed, and names it. If a helper or
the check fails, the run undoes itself. What they printed is in the logs in `.spoken-rename/`.

The summary goes to standard output, and progress to standard error. The exit code is 0 if all was
done, 1 if something was skipped, failed or needs a look, 2 if nothing could start, and 3 for a run
that was canceled. To run it as a shell's background job, add `< /dev/null`.

## Settings
`.spoken-rename.json` names programs to run, so trust it as you would a Makefile.

- `helpers`: each has a `name`, patterns for its `files`, its `styles` and, unless it's the built-in
  helper, a `command`. The built-in one renames every whole name, even in strings and comments.
- `styles`: any of `snake`, `screaming`, `kebab`, `camel`, `pascal`, `go_camel` and `go_pascal`. The
  last two write `customerID`. Where a one-word name fits several, the first decides.
- `check`: a program and its arguments. It passes if it exits with 0.
- `skip`: optional rules like those of .gitignore. Hidden files and what the top .gitignore ignores
  are skipped already, and a rule that begins with `!` brings them back.

## Writing a helper
A helper starts in the project's folder, and gets one question on standard input:

    {"renames": [{"id": 0, "spellings": [{"style": "snake", "from": "cart", "to": "basket"}]}],
     "files": ["shop.py"]}

It changes no file itself. It prints its answer about just those files, and exits with 0:

    {"edits": [{"rename": 0, "file": "shop.py", "start": 17, "from": "cart", "to": "basket"}],
     "collisions": []}

`start` counts bytes, and `from` is the text that's there, which can't be empty. A collision, such as
`{"rename": 0, "file": "shop.py"}`, blocks that rename. helpers/python_names.py is a sample.

## What's proved, and what's tested
Proved, for every input:
- A rename whose edit overlaps another and disagrees with it is blocked.
- The plan has each file's edits for the renames that aren't blocked, and none for those that are.
- Of edits that overlap, identical ones included, no more than one is applied to any byte. An edit is
  only dropped for one that overlaps it, and every byte outside the applied edits is kept.
- A rename replaces no file until all its changes have been handed to the undo record. An undo only
  asks to put a file's recorded old bytes in place of the ones that the run wrote.
- A file is only swapped for its new version after a last look has found the expected bytes.
- A run that changes files only succeeds if the call that runs the check did, after the last write.

Checked on every run: each edit fits its file, and a file that was swapped out held what was
expected, or else it's put back.

Only tested: understanding the list, the spellings, finding collisions, not blocking a good rename,
asking again, the summary, and all that happens on the disk and between processes. Those tests try a
kill, a power cut, a failing disk, an edit and a cancel at each step of a run.

One gap is known. A save of yours that lands in the instant between the last look and the swap is
lost if the program is killed before it has put it back, or if the disk can't swap files, as on NFS.

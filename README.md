# One Spoken Rename

This command is for programmers who work by voice. You say a list of renames in plain words, and it
carries them through a project in several languages, spelling each name as each language does. It
then runs your check, and says what happened in a few sentences that suit a speech synthesizer.
"Cancel" undoes all of it, and "redo" puts it back.

To start, read [Try it](#try-it) and [Use it in your project](#use-it-in-your-project). Before you
rely on it, read [what's proved](#whats-proved-and-whats-only-tested) and the first half of
[Limits](#limits). The [finer rules](#finer-rules) are there to look things up in.

## Try it
Build the command in this folder. That takes some minutes, since it runs the proofs and the tests.

    stet release -o out/spoken-rename
    export PATH="$PWD/out:$PATH"

Then make a small project, and ask for two renames. The example's check needs Python 3.

    cd "$(mktemp -d)"
    cat > .spoken-rename.json <<'END'
    {
      "helpers": [
        {"name": "python", "files": ["*.py"], "styles": ["snake", "pascal", "screaming"]},
        {"name": "web", "files": ["*.{js,ts}"], "styles": ["camel", "pascal", "screaming"]}
      ],
      "check": ["python3", "shop.py"]
    }
    END
    echo 'customer_id = 7; cart = []; total = 0' > shop.py
    echo 'show(customerId, CUSTOMER_ID)' > shop.js
    spoken-rename customer id to client id and cart to total

It shows "Asking." and "Checking." as it works, and then it says:

    Renamed customer id to client id, in 2 files. The check passed.
    Skipped cart to total, because the new name is already on line 1 of shop dot py.
    To allow a name collision, say anyway after that rename.

Now shop.py has `client_id`, and shop.js has `clientId` and `CLIENT_ID`. If you run
`spoken-rename cancel`, it says "Restored 2 files." and both are as they were.

## Use it in your project
Put a `.spoken-rename.json` like the one above in the project's top folder, and run the command
there. That file names programs to run, so trust it as you would a Makefile.

- Each of the `helpers` finds the edits for one language. It has a `name`, patterns for its `files`,
  and the `styles` that the language writes names in. Those can be `snake`, `screaming`, `kebab`,
  `camel`, `pascal`, `go_camel` and `go_pascal`.
- A helper with no `command` is the built-in one, which renames every whole name, even in strings
  and comments. For one that knows the language, see [Writing a helper](#writing-a-helper).
- The `check` is a program and its arguments, such as your tests. It passes if it exits with 0.

Hidden files are skipped, and so is what the project's .gitignore files ignore.

| What you say | What it does |
|-|-|
| `cart to basket and order to sale` | It makes both renames together. |
| `cart to basket anyway` | It allows a new name that's already used, as when you repair a half-finished rename. |
| `cart to basket everywhere` | It renames *relatives* too, which are longer names such as `get_cart` and `MAX_CART`. |
| `cart to basket everywhere except cart horse` | It spares the relatives that have just those words. |
| `time literal to live to lifetime` | It takes the word after "literal" as part of the name. |
| `cancel` | It stops or undoes the latest run, even after a crash. A file that has changed since is left alone, and named. |
| `redo` | It puts back the rename that you last canceled. |
| `keep` | It keeps the files as they are after an interrupted run, and gives up undoing or redoing it. |

With no words, it reads the list from standard input, up to a line that says "go". If a helper or
the check fails, the whole list is undone, and what they printed is in the logs in
`.spoken-rename/`.

## What's proved, and what's only tested
A proof covers every input. These are the main things that are proved, and
[The proofs in full](#the-proofs-in-full) has each with its conditions.
- Overlapping edits that disagree block their rename. No byte is edited twice, and every byte
  outside the edits is kept.
- Without "anyway", a list's rename is blocked if a spelling that it writes is in use, and no other
  rename in the list frees it.
- No file is replaced until the undo record has been saved, and a last look has found the expected
  bytes in the file.
- An undo only puts a file's old bytes in place of those that the run wrote, and names each file
  that it couldn't restore.
- You only hear that a rename is done after your check has exited with 0.

The proofs are about what one command works out, and what it asks of the disk and of other programs.
They rest on these things, which are only tested:
- It can recover from a crash, and the system really does what it's asked.
- The undo record reaches the next command as it should. So it's tested, and not proved, that a
  later cancel or redo gives back the very bytes.
- The list is understood, and all of the project's files are found.
- Each name is spelled rightly, begins and ends where it should, and is parted into the right words.

The tests try a kill, a power cut, a failing disk, an edit and a cancel at each step of a run, and
compare runs, edits, cancels and redos with a plain model.

## Limits
### What can hurt without a warning
A good check is your only guard against most of these.

**Text can be corrupted.** The built-in helper knows almost no syntax.
- It renames keywords, so "pass to ticket" changes Python's `pass`. The sample helper spares those,
  but renames `match` and `case` even where they're keywords.
- It can corrupt strings. "N items to item count" makes `"\itemCount"` of `"\nItems"`, "s to label"
  changes `"%(a)s"` and `"%-s"`, and "t to total" changes `"Don't"`.
- It may rename inside a key, a hash or other encoded text, and in `;base64,` data that goes on
  after a line break. "Base64 to b64" changes the `;base64,` itself, which breaks the image.
- If any of a file's helpers has kebab case, it takes the subtraction `count-1` there for a longer
  name, so "count to item total everywhere" writes `item-total-1`. Write `count - 1`.
- A new name is always written in UTF-8, even into a Latin-1 file.

**The wrong names can change.**
- "Everywhere" renames a library's names too, unless you except them.
- An outside helper can make `cart-item` into a `basket-item` that's in use. That's only blocked if
  you said "everywhere", and a helper of that file has kebab case.
- A CSS class can part from a script whose helpers have no kebab case. There, `"customer-id"` isn't
  seen. And an exception never spares a usual spelling, so "except cart horse" doesn't spare the
  `cart` in `"cart-horse"`.
- A .gitignore above the project's folder isn't read, so a `node_modules` that only it ignores is
  renamed, where git shows no change.

**Old names can stay.**
- Files that are hidden, reached by a symbolic link, or ignored but tracked by git keep the old
  name. So do UTF-16 files, and a whole language whose `files` match nothing, as `src` or `.js`
  would.
- Names with a number are missed. "Cart" doesn't find `cart2`, and "address line 1" finds
  `addressLine1`, but not `setAddressLine1` or `address_line1`.
- The built-in helper misses the cart in `"x=1\ncart"`, and a `café` whose accent is a separate
  character.
- If an outside helper leaves the old name itself, as the sample does in `__all__ = ["cart"]`, that
  isn't mentioned.

**Permissions can be lost,** and a cancel doesn't give them back.
- A changed file loses its setuid and setgid bits, and its hard links.
- If you aren't in its group, it gets yours, and can lose the group's permissions, so that 640
  becomes 600. A teammate's file becomes yours.

**Dictation is taken literally.**
- During a run, other words for a cancel, such as "stop that" or "cancel it", are ignored.
- "Cancel" and "go" need a line of their own, so "cart to basket go" writes `basket_go`.
- Input that's cut short, such as `basket to sho` with no "go", is run as it is.

**A redo asks no helper,** so it can miss:
- an old name that you typed in another file before the cancel, or a collision with a name that a
  helper made up,
- a new name that you typed in a file that the cancel left alone, or after a cancel that got stuck
  before it had restored any file,
- a swap that you took out of a file that the cancel left alone, if that only reorders its lines, or
- an old name or a collision in a file whose time misleads, as after `cp -p` or with a wrong clock.

**A save or a file can be lost.**
- On a disk that can't swap files, such as NFS, a run goes ahead all the same. A save of yours that
  lands in the instant between the last look at a file and its replacement is then lost.
- Such a save is also lost if `.spoken-rename/` is removed just then, or after it was set aside
  there. A save that's still under way is only noticed on Linux, for your own files on a local disk.
- A file that the check deletes isn't named, even if it's one of the rename's.

### What you'll notice
**An undo isn't always possible.**
- A check that formats files defeats the undo. A file that it rewrites is named as changed and keeps
  the rename, and no command gives its old bytes back.
- "Cancel" needs the settings file, so it can't start if the check has removed that.
- A failing disk can cost you the undo, even in a run that writes nothing. The summary then says so.
- `.spoken-rename/` keeps both versions of the rename's files until "keep" or a list replaces the
  undo, and finishing or canceling needs room to save them once more.

**A redo can't tell a swap's old names from its new ones.** So editing a line that
has one can skip it, and it may say that it left relatives that were renamed. Don't mend those.

**Some names need care.**
- Plurals need their own rename, as in "carts to baskets everywhere" or "user ids to account ids".
- Capitals with a small s that aren't one of Go's initialisms, as in `PIDs` or `userURLIDs`, part
  before the last capital.
- Hindi and Thai words with vowel marks are refused as not being letters.

**Some messages don't name the file.**
- If a rename or a redo can't write in a folder, it names a draft by 64 hex digits, and not the
  file.
- More than three files with a zero byte are counted, but never named.

## Finer rules
### Dictating a list
"And", "then", a comma, a period or a new line parts one rename from the next. Say "literal" to use
"to", "and", "then", "rename", "anyway", "everywhere", "except" or "literal" in a name.

"Anyway" comes just before "everywhere", or last. "Except" is only a keyword after "everywhere", and
you say it again for each exception. A comma before one of these three keywords doesn't end the
rename.

On standard input, "cancel" before "go" only gives up the list, and says if the last rename is still
in place.

### Output and exit codes
The summary goes to standard output, and progress to standard error. The exit code is 0 if all was
done, 1 if something was skipped, failed or needs a look, 2 if nothing could start, and 3 for a run
that was canceled. To run it as a shell's background job, add `< /dev/null`.

### Canceling
"Undo" and "stop" mean the same as "cancel". While a run is going, say it on that run's input or in
another terminal, or press Ctrl-C.

A run that ends by itself without writing a file, such as a rename that's heard twice, leaves the
undo as it was. Any other list replaces it, even one that's canceled or killed before it writes.

A save of yours in the very instant that its file is replaced is put back, after a crash by
"cancel". If you've saved again by then, or say "keep", it's set aside as
`.spoken-rename/rescued-1`. The summary says so, and names the file that it belongs to if it can.

### Redoing
You can also say "redo that". In a list, and on standard input, "redo" is an ordinary word.

A redo asks no helper. It gives each file that the cancel restored the bytes that the rename had
given it, and runs the check:

    Put the rename back, in 2 files. The check passed.

It's a run like any other, so it undoes itself if the check fails, and you can cancel it. Either way
you can then say "redo" again. Only a rename that once passed its check can be redone, and only
until "keep" or a list that replaces the undo. Otherwise you hear "Nothing is left to redo."

It changes nothing, says why and exits with 1 if:
- a file that the cancel restored has changed since,
- a file that the cancel left alone, and that hasn't got its old bytes back, has more old names than
  the rename left there, or has one on a line that the rename's version of it doesn't have,
- another file has an old name, and was last saved since the cancel, or between an earlier cancel
  and the next redo that passed its check, or
- another file has the new name, and wasn't last saved while the rename was in place. That's allowed
  if the rename had "anyway", which overrides none of the others.

Mend that and say "redo" again, or dictate the list. A redo only counts the relatives that it leaves
in files that you've saved since the rename began.

### Longer names
A name's words part at underscores, at hyphens if its helper has kebab case, and at capitals, as in
`getCart` and `HTTPCart`. A whole run of capitals that's one of Go's initialisms, with a lone small
s after it, is one word, as in `userIDs`. If any of a file's helpers has kebab case, the built-in
one takes `cart-item` there for one name, whatever its own styles. An outside helper's relatives go
by its own styles alone.

A *relative* is a name in a helper's text files that has the old words in a row, in any case and
perhaps with an added s, and isn't one of that helper's usual spellings. `cartoon` is no relative of
cart, nor is `get_shopping_cart` for "cart to shopping cart". None is found in the data after
`;base64,`.

With "everywhere", only the old words of a relative change, in the style that they stand in. The
helper's styles are tried, and then the rest in the order that's listed
[above](#use-it-in-your-project). Of several that fit, the first wins that joins words as the name
does there, or else the first. So "cart to shopping bag everywhere" makes `shoppingBagTotal` of
`cartTotal`, even in Python.

Each relative that changes is one more spelling of the rename, so one collision skips all of it, and
two renames that change one name differently block each other. An exception that matches no relative
skips its rename too, since you were probably misheard.

If a rename is made, or its old name isn't found, the summary counts the relatives that keep the old
words, apart from those that you excepted. Standard error lists them all.

    I left cart in 2 other names, first in get cart on line 3 of a dot py.
    To include longer names, say everywhere after that rename.

That only makes the exit code 1 if you had said "everywhere".

### Styles and skipped files
Go's two styles write `customerID` and `customerIDs`. Where a one-word name fits several of a
helper's styles, the first decides.

The .gitignore files are read in every folder of the project, as git reads them. The settings can
also have `skip`, a list of rules like theirs, which have the last word. One that begins with `!`
brings a file back, unless its folder is skipped. As in git, bring the folder back first, with
`["!dist/", "dist/*", "!dist/config.js"]`.

### What the built-in helper leaves alone
It leaves alone a file that has a zero byte, such as a database, and says if that has an old name.
It also leaves the letters, digits, `+`, `/` and `=` right after `;base64,`, which are data.

If it finds a one-letter name right after a backslash or a percent sign, as in `"%s\n"`, that rename
is skipped, even with "anyway". So it is if the letter begins a relative that would change there, as
in `"\nTotal"`.

### Writing a helper
A helper's `command` is a program and its arguments. It starts in the project's folder, and gets one
question on standard input:

    {"renames": [{"id": 0, "spellings": [{"style": "snake", "from": "cart", "to": "basket"}]}],
     "files": ["shop.py"]}

With "everywhere", each relative that changes is one more of the `spellings`, whole, so several can
have one style.

A helper changes no file itself. It prints its answer about just those files, and exits with 0:

    {"edits": [{"rename": 0, "file": "shop.py", "start": 17, "from": "cart", "to": "basket"}],
     "collisions": []}

`start` counts bytes, and `from` is the text that's there, which can't be empty. If helpers share a
file, have each edit replace one whole name, since edits that are cut differently may block their
rename. So does a collision, such as `{"rename": 0, "file": "shop.py"}`. helpers/python_names.py is
a sample. A language server needs a small adapter.

A helper's answer is what it had printed when it exited, so it may leave a server running. Its
output is a file, such as `.spoken-rename/helper-1.out`, and the server can go on writing to that.

### The proofs in full
All of these rest on the [things that are only tested](#whats-proved-and-whats-only-tested).

**Merging a list's edits.** It's proved that:
- A rename is blocked if one of its edits overlaps another edit and disagrees with it.
- The plan, which says what each file becomes, has the edits of the renames that aren't blocked, and
  no others.
- No byte is edited twice, even by identical edits. An edit is only dropped for one that overlaps
  it, and every byte outside the edits is kept.

Edits that don't overlap can still garble a name, as in `cart_id_id`, or change one relative in two
ways. Finding just those cases is only tested.

**Blocking a list's renames.** It's proved that:
- Without "anyway", a rename is blocked if a spelling that it writes would be in the helpers' files
  even without it, or if two of its spellings would become one in one helper's files. Two renames
  may make the same edit of a relative.
- A rename is always blocked if a helper refuses it, if it's found to be a possible escape, or if
  no relative is found for one of its exceptions.
- A rename is only blocked for a reason given so far, or because it would change nothing. A
  collision may be with a rename that ends up blocked too.
- If the list as a whole has no collision, as in a swap, and nothing else blocks a rename, all of it
  goes ahead.

Finding an escape, matching an exception, and the file and line that you hear are only tested. A
name that a helper makes up isn't checked at all.

**Asking and writing.** It's proved that:
- A helper's question lists its files and every rename.
- Every helper is heard, and its reply only counts if it exited with 0. Once the replies are read,
  no edit in them is lost, and none is made up.
- A list only writes the latest plan. That was made from answers about the files as they were when
  the project was last read.
- The built-in helper edits no file that has a zero byte, and none of the data after `;base64,`.
- A run replaces no file until the undo record has been saved with all of its changes.
- A file is only swapped for its new version after a last look has found the expected bytes.
- Apart from those files, it only writes in `.spoken-rename/`. That doesn't cover the helpers and
  the check, or where their output goes.

Sending a question, reading the reply, and which edits the built-in helper makes are only tested.

**Longer names.** It's proved that:
- Helpers are only asked to change a relative if you said "everywhere", and never one that you
  excepted.
- A relative's new spelling only differs in whole words: the old name in some style becomes the new
  name in that style.
- When a rename is found to leave relatives, a sentence about them is made for the summary.

Finding the relatives, choosing the style, telling which are left, and that the sentence is worded
well and printed are only tested. Random names are compared with a plain model of those rules.

**Undoing.** It's proved that:
- A run that has begun to write ends with an undo, unless you're told that it's done. Then it isn't
  undone.
- An undo that can read the record tries every file in it. It only puts a file's old bytes in place
  of those that the run wrote, and keeps a file in the record until it has its old bytes.
- Each file that it couldn't restore is named, and the exit code then isn't 0.
- A list that ends by itself without writing a file tries to give you the earlier undo back, unless
  it failed while replacing one. A list that's canceled or has written a file never does.
- The command "cancel" makes one undo at most. If it finds a run going, it doesn't ask for an
  earlier run's record.

That a cancel interrupts a run that's going, that a run with nothing wrong gets to its end, and how
a file's name is spoken, are only tested.

**Redoing.** It's proved that:
- A redo asks no helper. It only writes changes from the undo record, and only if that marks the
  rename as passed and canceled.
- It writes nothing if, when it reads the project, an old name stands in a helper's file that isn't
  the rename's, and is dated at or after the time that the record gives for the latest undo.
- The step that marks a rename as passed only comes after the check has exited with 0. An undo
  neither adds that mark nor drops it.

It's only tested that nothing else sets the mark, that a redo covers every file that the cancel
restored, and when the chance to redo ends. So is that the record has the right times and old names.
So are a redo's searches for collisions, for relatives, for a file that has lost the rename, and for
an old name from before the latest undo. The proof about a list's collisions doesn't cover a redo.

**The check.** It's proved that:
- "Renamed …. The check passed." and "Put the rename back …" are only printed after the check in
  your settings has exited with 0.
- No rename is written once the check has begun.

The rest of the summary is only tested, including that it speaks of every save that was set aside.

**Checked on every run.** Each edit has to fit its file. A file that was swapped out has to hold
what was expected, and not be known to be open for writing, or else it's put back or set aside.

**Only tested.** All that happens on the disk and between processes is only tested. Besides the
faults above, the tests remove `.spoken-rename/` at each step, and follow a save just before a swap
with a kill, a failing disk or a second save. They cancel and redo records that an earlier release
saved, and compare the files that .gitignore rules skip with what git skips.

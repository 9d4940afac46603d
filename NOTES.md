# Notes

## Rules that must always hold
1. Canceling gives me back every touched file byte for byte, even after a crash.
2. My own changes are never overwritten, by a rename or by a cancel. The summary names a file that a
   cancel leaves alone, and tells me if a save of mine is set aside. The one exception is a disk
   that can't swap files, where a run goes ahead all the same, as README.md's limits say.
3. A rename happens everywhere that the helpers said, or nowhere.
4. Identical edits are applied once, and overlapping edits that disagree block their rename.
5. Nothing outside the helpers' edits changes, and an edit only lands on the text it was made for.
6. Two different names never become one, unless I say "anyway". A name that an outside helper makes
   up is that helper's to check.
7. I'm only told that a rename is done after the check has passed, and a redo never brings back one
   that hasn't once passed it.
8. A run that ends by itself without writing a file never costs me my undo. A failing disk may, so
   long as the summary says so.
9. One cancel undoes one run at most. Said while a run is going, it never undoes an earlier one.
10. If a rename is made and leaves a relative that I didn't except, the summary tells me. A redo
    needn't repeat what the rename's own summary said.
11. The new spelling of a relative differs only in the old words, and `cartoon` is never taken for
    cart.
12. A relative that I except is never among that rename's spellings.
13. The built-in helper never changes the data after `;base64,`.
14. Rename, cancel and redo, in a row, leave every file byte for byte as the rename alone did.
15. A redo never goes ahead while an old name stands in a file that I last saved after the cancel
    and that isn't the rename's.

## Other rules

### The list
- An unclear list is refused whole, as is one that gives a name two new names.
- A comma before an "anyway" that's no keyword ends the rename. A period or a new line always does.
  In an exception, every keyword needs "literal".
- A number is a word of its own, so "sha 256" is `sha_256` and "sha256" is `sha256`.
- The renames of a list are made together. "A to b and b to a" swaps them, and "a to b and b to c"
  doesn't turn a into c.

### Helpers and the check
- Helpers and the check have no time limit, and a file is asked about again for as long as it keeps
  changing. "Cancel" ends the wait.
- A helper's answer is read just after it exits, or once another's answer has been taken in. What a
  server of its own has printed by then counts as part of it.
- A helper that fails while the project changes gets another try.
- A file that changes during the check isn't asked about again. The summary names it, or if there
  are more than three, counts them and names the first. Standard error then lists them all.
- In a file name that isn't UTF-8, helpers get U+10FE00 plus the byte for each bad byte.

### Merging edits
- Overlapping edits are compared one by one, and agree if either alone gives the same file. So two
  helpers that would each make the same file block the rename if one replaces the whole file, or if
  they add the same word from different sides. If two renames' edits disagree, both are blocked.
- Edits that don't overlap are all made, even an outside helper's in base64 data. But if several are
  in or right beside one old name, and together leave no spelling of the rename there, as in
  `cart_id_id`, the rename is blocked.
- Two renames that change a relative in the same way both go ahead. Two that would change it
  differently block each other if a helper edits it for either, however the edits are cut.
- If a rename may be an escape and is blocked for another reason too, the escape is the one given,
  unless an exception wasn't found.

### Collisions
- Only the spellings that a rename really writes can collide, which are those with one of its edits
  in or right beside the old name.
- A new name collides anywhere in the helpers' files, even in a comment or in base64 data. Each
  helper's own styles say where it begins and ends.
- Two renames to one new name block each other. A rename is also blocked if two of its spellings
  would become one in the same helper's files.
- "Anyway" doesn't override a collision that a helper reports.

### Relatives
- Old words only count as part of the new name if all of them are, so `get_shopping_cart` is a
  relative for "shopping cart to cart". The new name's plural counts as the new name, so "user to
  user id everywhere" neither changes nor mentions `user_ids`.
- No style joins words with two underscores, so `cart__item` takes the first style that fits.
- A relative counts as left, by its old name, if it changes but keeps the old words, as
  `cart_of_carts` does in `basket_of_carts`. So does one that isn't UTF-8, which stays, since it
  can't be put in a question.
- If one edit spans several names, and adds, drops or moves some, a relative that's anywhere in its
  new text counts as left at its first place in that edit.
- A name that begins in base64 data is data too, even if it runs on, as `o9_id` would.

### Writing files
- Only one run goes at a time, and it locks the project's top folder, as `flock .` would.
- File names aren't renamed.
- Git's other lists, such as .git/info/exclude, aren't read, and a .gitignore also reaches into a
  submodule below it.
- A read-only file is changed too. A file keeps its mode, except as README.md's limits say.
- If a file changes during the writing, the run takes back the others and asks again. If one of
  those has changed too, the run stops, and leaves that one alone. A redo always stops.
- A run fails and is undone if a file that it needs is unreadable, is on another disk than the
  project's top, or stays open for writing for two seconds.
- A run or a cancel may wait for a second, since a file that keeps its size isn't replaced in the
  second that it was last written in, where caches such as Python's wouldn't notice. On a disk that
  rounds files' times to seconds, a cancel or a redo may wait for two more, so that no later save is
  dated before it.

### Canceling
- A run has written a file even if it then takes it back, as after a failed check, or if a failing
  disk hides whether it did.
- A file that a cancel left alone is tried again by each later cancel, even after a redo, and is
  restored if it's been changed back by then. Until then, "cancel" at the prompt says that the last
  rename is still in place, as it does if the record can't be read.
- A cancel that can't update its record still names its files, and has to be said again.
- After a crash, no rename or redo starts until "cancel" or "keep". "Keep" sets aside whatever the
  crash left half-swapped, even if that's no save of mine.
- If a command is killed after setting a save aside, the next cancel, keep or run speaks of it.
- If `.spoken-rename/` is removed while a run is going, as by `git clean -x`, the run can still be
  undone. Removing it after the run, or a crash then, gives up the undo.

### Redoing
- A redo runs the check that the settings name now.
- It also writes a file of the rename that I gave its old bytes myself, and takes one that I gave
  its new bytes for part of the rename.
- For a redo, an old name is any usual spelling, even one that the rename never met, or a relative
  that the rename replaced. It counts in a comment too, but not in base64 data. Lines that differ
  only in their line ends are the same.
- If a redo finds both an old name and a collision, the old name is the reason given.
- Each redo puts the rename in place until it's undone, even one that never passes its check. A
  cancel that has to be said again counts from the first file that it restored.
- A rename that was made before there was "redo" can be canceled but not redone, since its record
  doesn't say that it passed.

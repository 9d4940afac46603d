# Reviews

## 2027-01-08, of 9ea3a1e
I ran the built program on odd dictation, names, file names and encodings, links, nested projects,
piping it into itself, a record cut short, a file held open, saves during a slow helper, each way to
cancel a redo, and a 328 MB file. In 347 rounds of cancels and redos, killed at random and some two
at once, a last cancel and redo always gave all of the rename or none. In 240 rounds of rename,
cancel and redo beside a writer, no save was lost. I didn't try unreadable files, a full disk, a
second disk or one that can't swap.

Unless a case says otherwise, its check always passes, and its helpers are built in: README.md's
two, with `*.json` added to web's files, one for Go in Go's styles, and one for CSS in kebab case.

### Bugs, worst first
1. **A redo leaves half a rename, and reports success.** a.py is `cart = 1`, and b.py is
   `print(cart); basket = 2`. Say "cart to basket and basket to bag". Save a.py as `cart = 1` plus a
   new line, as an editor with a stale buffer would. Say "cancel", which leaves a.py alone, and
   "redo".
   - Right: skip the redo and name a.py, which has gained an old name (NOTES.md's first question,
     and rule 3). It does so for "cart to trolley and basket to bag". This list is no swap, so
     README.md's limit doesn't cover it.
   - Got: "Put the rename back, in 1 file. The check passed.", exit code 0. a.py defines `cart`, and
     b.py prints `basket`.
   - One rename is enough with helpers/python_names.py. Let b.py be `print(cart)  # the cart`, say
     "cart to basket", save b.py as `print(cart)`, cancel and redo. The words are the same, and a.py
     defines `basket` while b.py prints `cart`.
2. **A redo makes two names one, though it refused to before.** a.py is `cart = 1`. Say "cart to
   basket" and "cancel". Then create c.py with `basket = 2`. "Redo" is rightly skipped. Move c.py
   out of the project, say "redo" and "cancel", move c.py back, and say "redo".
   - Right: skip it again. c.py has the new name, and wasn't last saved while the rename was in
     place (README.md's "Redo", and rule 6). The clock is right, and nobody said "anyway".
   - Got: "Put the rename back, in 1 file. The check passed.", exit code 0, with `basket` defined in
     both files. It's the same if the redo in the middle fails its check for want of c.py.
3. **"Everywhere" takes minutes on one file with many relatives.** d.json is 4.4 MB, with the keys
   `"item_0"` to `"item_199999"`, one to a line. Say "item to product everywhere".
   - Right: seconds. Without "everywhere", finding and listing them all takes 0.8 s, and 2,000,000
     edits of one name take 2.3 s. README.md gives no such limit.
   - Got: 149 s. It's 1.5 s for 20,000 keys and 6.6 s for 40,000. "Cancel" has to wait too: with
     80,000 keys, one from another terminal took 12 s.
4. **A redo reports relatives that aren't left.** a.py is `left_x=1; right_x=2`, and b.py is
   `print(left_x, right_x)`. Say "left to right everywhere and right to left everywhere", add a
   comment to b.py, cancel and redo.
   - Right: just "Put the rename back, in 1 file. The check passed.", exit code 0. Every name in
     both files has been renamed, and the rename itself reported none as left.
   - Got: also "I left left in 1 other name, first in left x on line 1 of b dot py.", the same for
     right, and exit code 1. Anyone who mended those two names would break the swap.
5. **Setuid and setgid bits are lost.** Give a.py mode 6755, and say "cart to basket". NOTES.md says
   that a changed file keeps its permissions. It's 755 afterward, and still is after "cancel", with
   nothing said. Dropping them may be the safer rule, but then NOTES.md should say so.

### For the owner to decide
Each of these follows a ticket or a stated limit, but could hurt. I saw each end with exit code 0
and no warning.
- **Plural initialisms, as Go writes them.** `userIDs` parts as user, I, Ds. So "user id to account
  id everywhere" neither changes nor mentions `userIDs` or `getUserIDs`, against the aim of rule 11,
  and "image url" misses `imageURLs`. "I to index everywhere" makes `userIndexDs`. README.md's
  limits don't say so.
- **Strings are still corrupted.** "N items to item count" turns JavaScript's `"\nItems: "` into
  `"\itemCount: "`. "S to label" turns `"%(a)s %-s"` into `"%(a)label %-label"`. A compiler would
  pass them all. And "cart to basket" misses the cart in `"x=1\ncart"`. The limits list none of
  these.
- **A redo misses an old name that's been typed since.** After the cancel, create b.py with
  `print(cart)`. The redo leaves it, though it would have spoken of a `get_cart` there.
- **A redo misses a swap that was taken out** of a file that the cancel left alone. `left` and
  `right` then mean opposite things in two files, which few checks would notice.
- **A redo misses some collisions.** It allows a `basket = []` typed after the cancel in a file that
  was left alone, and one in a file brought in by `cp -p` with a time from when the rename was in
  place. It also allows one typed between a cancel that found a file busy and the cancel that
  finished the job.
- **Files keep the old name unmentioned** if they're UTF-16, hidden, reached by a link, or ignored
  but tracked by git.
- **A CSS class parts from its script.** "Customer id to client id" changes `.customer-id` in the
  style sheet, but not in a script's string. "Cart to basket everywhere except cart horse" changes
  `"cart-horse"` in the script, but not in the style sheet.
- **A file that the check deletes isn't named,** even one of the rename's, though one that it
  changes is.
- **Input that's cut short is run.** `basket to sho`, with no line end and no "go", is renamed so.

# Reviews

## 2027-01-08, of 9ea3a1e
I ran the built program on odd dictation, names, file names and encodings, links, nested projects,
piping it into itself, a record cut short, a file held open, saves during a slow helper, each way to
cancel a redo, and a 328 MB file. In 347 rounds of cancels and redos, killed at random and some two
at once, a last cancel and redo always gave all of the rename or none. In 240 rounds of rename,
cancel and redo beside a writer, no save was lost. I didn't try unreadable files, a full disk, a
second disk or one that can't swap.

Unless a case says otherwise, its check always passes, and its helpers are built in: README.md's
two, with `*.json` added to web's files, one for Go in Go's styles, and one for CSS in kebab case.

### Bugs, worst first
1. **A redo leaves half a rename, and reports success.** a.py is `cart = 1`, and b.py is
   `print(cart); basket = 2`. Say "cart to basket and basket to bag". Save a.py as `cart = 1` plus a
   new line, as an editor with a stale buffer would. Say "cancel", which leaves a.py alone, and
   "redo".
   - Right: skip the redo and name a.py, which has gained an old name (NOTES.md's first question,
     and rule 3). It does so for "cart to trolley and basket to bag". This list is no swap, so
     README.md's limit doesn't cover it.
   - Got: "Put the rename back, in 1 file. The check passed.", exit code 0. a.py defines `cart`, and
     b.py prints `basket`.
   - One rename is enough with helpers/python_names.py. Let b.py be `print(cart)  # the cart`, say
     "cart to basket", save b.py as `print(cart)`, cancel and redo. The words are the same, and a.py
     defines `basket` while b.py prints `cart`.
2. **A redo makes two names one, though it refused to before.** a.py is `cart = 1`. Say "cart to
   basket" and "cancel". Then create c.py with `basket = 2`. "Redo" is rightly skipped. Move c.py
   out of the project, say "redo" and "cancel", move c.py back, and say "redo".
   - Right: skip it again. c.py has the new name, and wasn't last saved while the rename was in
     place (README.md's "Redo", and rule 6). The clock is right, and nobody said "anyway".
   - Got: "Put the rename back, in 1 file. The check passed.", exit code 0, with `basket` defined in
     both files. It's the same if the redo in the middle fails its check for want of c.py.
3. **"Everywhere" takes minutes on one file with many relatives.** d.json is 4.4 MB, with the keys
   `"item_0"` to `"item_199999"`, one to a line. Say "item to product everywhere".
   - Right: seconds. Without "everywhere", finding and listing them all takes 0.8 s, and 2,000,000
     edits of one name take 2.3 s. README.md gives no such limit.
   - Got: 149 s. It's 1.5 s for 20,000 keys and 6.6 s for 40,000. "Cancel" has to wait too: with
     80,000 keys, one from another terminal took 12 s.
4. **A redo reports relatives that aren't left.** a.py is `left_x=1; right_x=2`, and b.py is
   `print(left_x, right_x)`. Say "left to right everywhere and right to left everywhere", add a
   comment to b.py, cancel and redo.
   - Right: just "Put the rename back, in 1 file. The check passed.", exit code 0. Every name in
     both files has been renamed, and the rename itself reported none as left.
   - Got: also "I left left in 1 other name, first in left x on line 1 of b dot py.", the same for
     right, and exit code 1. Anyone who mended those two names would break the swap.
5. **Setuid and setgid bits are lost.** Give a.py mode 6755, and say "cart to basket". NOTES.md says
   that a changed file keeps its permissions. It's 755 afterward, and still is after "cancel", with
   nothing said. Dropping them may be the safer rule, but then NOTES.md should say so.

### For the owner to decide
Each of these follows a ticket or a stated limit, but could hurt. I saw each end with exit code 0
and no warning.
- **Plural initialisms, as Go writes them.** `userIDs` parts as user, I, Ds. So "user id to account
  id everywhere" neither changes nor mentions `userIDs` or `getUserIDs`, against the aim of rule 11,
  and "image url" misses `imageURLs`. "I to index everywhere" makes `userIndexDs`. README.md's
  limits don't say so.
- **Strings are still corrupted.** "N items to item count" turns JavaScript's `"\nItems: "` into
  `"\itemCount: "`. "S to label" turns `"%(a)s %-s"` into `"%(a)label %-label"`. A compiler would
  pass them all. And "cart to basket" misses the cart in `"x=1\ncart"`. The limits list none of
  these.
- **A redo misses an old name that's been typed since.** After the cancel, create b.py with
  `print(cart)`. The redo leaves it, though it would have spoken of a `get_cart` there.
- **A redo misses a swap that was taken out** of a file that the cancel left alone. `left` and
  `right` then mean opposite things in two files, which few checks would notice.
- **A redo misses some collisions.** It allows a `basket = []` typed after the cancel in a file that
  was left alone, and one in a file brought in by `cp -p` with a time from when the rename was in
  place. It also allows one typed between a cancel that found a file busy and the cancel that
  finished the job.
- **Files keep the old name unmentioned** if they're UTF-16, hidden, reached by a link, or ignored
  but tracked by git.
- **A CSS class parts from its script.** "Customer id to client id" changes `.customer-id` in the
  style sheet, but not in a script's string. "Cart to basket everywhere except cart horse" changes
  `"cart-horse"` in the script, but not in the style sheet.
- **A file that the check deletes isn't named,** even one of the rename's, though one that it
  changes is.
- **Input that's cut short is run.** `basket to sho`, with no line end and no "go", is renamed so.

## 2027-01-08, second review, of c56b7e6
The code is as it was, so the findings above still stand. I looked elsewhere: denied permissions,
owners and ACLs, a file size limit, failed syncs, a disk that can't swap (by making the call fail),
patterns and `skip`, helpers that share a file, checks that resist a cancel, and Ctrl-C or a closed
terminal at the prompt. No case lost a file's bytes or the undo. About 46,000 random lists, styles
and helper answers gave no panic, and each rename among them canceled and redid exactly. I ran the
sample helper over Python's library (1,781 files). Lists of up to 30 renames on Go's source (7,711
files) took under 30 s, as did changing 30,000 files. I didn't try a second disk or a really full
one.

Unless a case says otherwise, its check always passes, and its helpers are built in.

### Bugs, worst first
1. **Two names become one when helpers share a file.** One helper has `*.{js,html}` in camel and
   Pascal case, and another has `*.{css,html}` in kebab case. a.js is `cart = 1`, a.html is
   `<p class="cart-item">`, and a.css is `.basket-item { display: none }`. Say "cart to basket".
   - Right: skip it, or leave `cart-item` alone. `cart-item` and `basket-item` are different names
     in the second helper's files, and nobody said "anyway" (rule 6). With "everywhere", which
     would write the same bytes, it's skipped for that collision.
   - Got: only "Renamed cart to basket, in 2 files. The check passed.", exit code 0. The paragraph
     now has the class `basket-item`, and is hidden.
2. **A file loses its group's permissions, and a cancel doesn't give them back.** a.py is yours, has
   mode 640, and belongs to a group that you aren't in, such as a web server's. Say "cart to basket"
   without root's privileges, and then "cancel".
   - Right: NOTES.md says that a changed file keeps its permissions. If it can't, the summary should
     name the file.
   - Got: mode 600 and your own group after both commands, so the server can't read it. Both report
     plain success, with exit code 0. Standard error has one line, which names no file. A teammate's
     file of mode 664, in a group that you aren't in, likewise becomes yours with 644.
3. **A folder that can't be written is reported by 64 hex digits.** m/b.py is `cart`, and m has mode
   555. Say "cart to basket" without root's privileges. A redo does the same.
   - Right: name "b dot py in m", as a cancel does in that folder. SPEC.md asks for a summary that
     suits being read aloud, and the user has to know what to mend.
   - Got: "I couldn't read or write
     draft-d0f5f2764beeb61e27f4e8f2a5784c1834d91e52f1c53e19faaf059169712748 in dot spoken-rename:
     access is denied." Nothing names m or b.py, even on standard error.
4. **The sample helper renames the keywords `match` and `case`.** With helpers/python_names.py, a.py
   has the lines `case = 1`, `match case:` and `    case 1: print("one")`. Say "case to scenario".
   - Right: only the variable changes. The helper says that it leaves keywords alone, and README.md
     gives that limit just for the built-in one.
   - Got: `scenario 1: print("one")`, a syntax error. A check that runs the file undoes the whole
     list, and one that doesn't load it reports success.

### For the owner to decide
Each of these follows a ticket or a stated rule, but could hurt. I saw them all.
- **"Everywhere" corrupts base64.** "Id to identifier everywhere" changed a 30 KB image in a
  script's `data:` URL in nine places, as in `o9IdQ4` to `o9IdentifierQ4`. The script still parses,
  and the exit code is 0. Without "everywhere", the summary counts those as names, and suggests it.
- **A cancel in other words is ignored in silence.** During a run, "stop that", "stop stop",
  "cancel it" and "Cancel, cancel." on its input do nothing, though "cancel that" and "undo that"
  work. And without a pause, "cart to basket cancel" and "cart to basket go" write `basket_cancel`
  and `basket_go`.
- **A check that formats files defeats the undo.** If it rewrites a.py and then fails, the other
  files are restored, and a.py keeps the rename. It's named, but the user never changed it, and no
  command gives its old bytes back.
- **A helper may leave the old name itself unmentioned.** With the sample helper, "cart to basket"
  leaves `__all__ = ["cart"]` and reports plain success. A `get_cart` there would be spoken of.
- **`skip` can't bring back a file in a skipped folder.** `!dist/config.js` does nothing if
  .gitignore has `dist/`, and nor does `!.github/tools/x.py`. They keep the old name, with exit
  code 0. Git does the same, but README.md says that such a rule brings a file back.
- **A helper whose patterns match nothing isn't mentioned.** With `"files": ["src"]` or `[".js"]`,
  its whole language keeps the old name, with exit code 0.
- **A .gitignore above the project isn't read.** If the settings are in web/ and the repository's
  top ignores `node_modules`, then web/node_modules is renamed, where git shows no change.
- **More than three files with a zero byte are never named.** "I left 4 files alone" is all there
  is, even on standard error.
- **Names with a number are missed.** "Address line 1 to street everywhere" changes `addressLine1`,
  but neither changes nor mentions `setAddressLine1` or `address_line1`.
- **Cancel needs the settings file.** If that's untracked and the check runs `git clean -fd`,
  "cancel" only says "This folder has no settings.", though the undo record is still there.
- **Other text.** "T to total" turns `"Don't"` into `"Don'total"`. "Size to größe" writes UTF-8 into
  a Latin-1 file. "Café to bar" misses a `café` with a separate accent, which Python takes for the
  same name. Hindi and Thai words with vowel marks are refused as not being letters.

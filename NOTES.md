# Notes

## Open questions
- **What is a helper?** The spec doesn't say. Here it's any program that answers one JSON question,
  or the built-in matcher of whole names. A language server needs a small adapter.
- **What is the check?** Here it's a command that the project names, such as its tests. If it fails,
  the whole list is undone, since nothing says which rename broke it.
- **How near must a name be to collide?** Here it's anywhere in the helpers' files, even in a comment,
  since a needless block costs less than two names that silently become one. "Anyway" overrides it.
- **How far back does "cancel" reach?** Here it's the latest run alone, going or finished.

## Rules that must always hold
1. Canceling gives me back every touched file byte for byte, even after a crash.
2. My own changes are never overwritten, by a rename or by a cancel. A file that a cancel leaves
   alone is named.
3. A rename happens everywhere that the helpers said, or nowhere.
4. Identical edits are applied once, and overlapping edits that disagree block their rename.
5. Nothing outside the helpers' edits changes, and an edit only lands on the text it was made for.
6. Two different names never become one, unless I say "anyway".
7. I'm only told that a rename is done after the check has passed.

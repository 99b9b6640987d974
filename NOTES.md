# Notes

## Open questions
SPEC.md is a brief, so these were decided without the owner.

- **What do the two servers send?** No API is given, so README.md defines one in JSON.
- **How large is a clause?** Here it's a whole article (条) or form (様式). Borrowing one paragraph
  counts as borrowing its article, which can report a seal too many, but never one too few.
- **What if the words to be replaced occur twice?** Every occurrence in the clause is replaced, as
  「A」を「B」に改める means in Japanese drafting.
- **Which of two amendments that take effect on one day comes first?** The one published first, and
  then the one that the server lists first.
- **Can a clause be repealed?** The spec has three kinds of change, and any other kind stops the
  run. A repeal can be published as a replacement of the clause's words by 削除.

## Rules that must always hold
1. Amendments apply in the order they take effect, each of them once.
2. An amendment that takes effect after the chosen day changes nothing.
3. If the words to be replaced aren't there, the clause is flagged and its text is left alone.
4. Text that no amendment touches stays identical, character for character.
5. No seal is missed: a clause that has a seal phrase is reported, and so is every clause that
   borrows its procedure, through however many others.
6. A reference that can't be followed is flagged, and never taken to mean "no seal".
7. There's no report from part of the data: if either server fails, the command fails.

## Other rules
Amending:
- 第12条, 第１２条 and 第十二条 are one number. Words to be replaced have to match exactly.
- An insertion or a renumbering onto a number that's taken isn't made, and flags the clauses involved.
- A change to a clause or a bylaw that doesn't exist is listed to be checked by hand.
- When one change can't be made, the rest of its amendment still applies.
- A bylaw is left out until its own effective day, though it can be amended before that.
- `text` prints articles, other headings, schedules and forms in that order, and prints the changes
  that weren't made on standard error. Only the report replaces control characters.
- A repeated title, amendment id or clause number makes a server's data unusable.
- A call to a server is tried up to three times, for 60 seconds each. Redirects aren't followed.

Borrowing:
- A clause borrows what it cites before 準用する, の例による, に準ずる, に準じ, と同様, を適用する,
  定めるところによる, によらなければ or a closing による. It doesn't borrow what it cites as the subject
  (…について), or in passing (第3条の規定による許可).
- A clause that names a form (様式) borrows it, whatever the wording.
- Citations can be numbers, lists, ranges, 前条, 前2条, 次条, 同条 or a whole bylaw. Another bylaw is
  named by its title, by 同条例, or by a short name that's defined with 以下「…」という.
- なお従前の例による, which keeps the old rules for old cases, isn't followed or flagged.
- The amendments that shaped a requirement are those made to its clause, and to every clause through
  which it gets a seal.

These are also listed to be checked by hand:
- A borrowing from a national law, a chapter, a missing clause or anything else that can't be placed.
- A citation that names another clause than it did when it was written. It's followed as it now reads.
- A line that has both a seal phrase and 読み替え. It's still reported as a requirement.
- Every clause that borrows from one that's listed.

# Notes

## Open questions
SPEC.md is a brief, so these were decided without the owner.

- **What do the two servers send?** No API is given, so README.md defines one in JSON.
- **How large is a clause?** Here it's a whole article (条) or form (様式). Borrowing one paragraph
  counts as borrowing its article, which can report a seal too many, but never one too few.
- **What if the words to be replaced occur twice?** Every occurrence in the clause is replaced, as
  「A」を「B」に改める means in Japanese drafting.
- **Which of two amendments that take effect on one day comes first?** The one published first, and
  then the one that the server lists first.
- **Can a clause be repealed?** The spec has three kinds of change, and any other kind stops the
  run. A repeal can be published as a replacement of the clause's words by 削除.

## Rules that must always hold
1. Amendments apply in the order they take effect, each of them once.
2. An amendment that takes effect after the chosen day changes nothing.
3. If the words to be replaced aren't there, the clause is flagged and its text is left alone.
4. Text that no amendment touches stays identical, character for character.
5. No seal is missed: a clause that has a seal phrase is reported, and so is every clause that
   borrows its procedure, through however many others.
6. A reference that can't be followed is flagged, and never taken to mean "no seal".
7. There's no report from part of the data: if either server fails, the command fails.

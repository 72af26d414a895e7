# Notes

## Open questions about the spec
- Is every move and change of clothes written down? The spec doesn't say, but nothing could be
  deduced otherwise, so here it is. A parent may still be unsure which way two babies went back.
- Can several babies have had the early bottle? Here exactly one has.

## Rules that must always hold
1. Every note is true of the night that really happened.
2. The notes allow exactly one answer to each question, and that's the answer the game accepts.
3. No baby is ever in two places at once, and no baby goes missing.
4. A hint's notes really rule out a possibility that I haven't crossed out yet. A hint never rules
   out the truth, and there's always one while my answers aren't right.
5. Narrowing never hides a note that matches, and never gives away more than the notes say.
6. Opening a note shows what really came just before and after it, however the list is narrowed.

# Reviews

## 2027-01-06, of c9b6969
**No bug found.**

### What I tried
- 211 whole terms on the built program, by key, at sizes from 80 by 24 to 200 by 60, against a model
  written for this review. The moves were random, or aimed at winning, granting requests or breaking
  promises. About 49,000 frames of the desk agreed with it on the verdict, the worth, the total, the
  request, the debts and the favors. So did every vote and its reason, each score and the minute book.
  That took in all six requests, granted and missed, 138 votes called in, and three promises broken at
  once. All 1,138 plans given as advice were affordable, won, kept every promise and granted any request.
- 10,031 meetings from the dealer, for meetings 2 to 6 in all 85 states of the debts and grudges. None
  panicked, and the slowest took 0.8 seconds.
- The gavel twice, keys typed ahead into a briefing, keys under the help and the question before
  quitting, reading old minutes, and a new term followed by `q`.
- About 20,000 random keys, with pastes, invalid bytes and resizing. Terminals down to 1 by 1, the
  sidebar at 120 by 24 for every dispute, the largest seed, bad seeds, and no terminal at all.

### For the owner to decide
1. **Ctrl-C ends a term at once, without its number.** `q` asks first and gives `--seed N`. Ctrl-C does
   neither, and a term isn't saved, so a random term can't then be played again. Should the number be
   printed on the way out?
2. **The worth may be a range, where the ticket asks for one number.** This is NOTES.md's open question.
   With `--seed 40`, press → at the first desk: it shows "Worth 0 to 16 points", and the gavel scores 0.
   One number would give away hidden votes.
3. **A meeting can open by saying both that you might win and that you'll lose.** `--seed 40` opens with
   "your proposal might carry · Worth 0 points", above "The agenda that you were dealt loses". NOTES.md
   allows it, but it isn't rare: 271 of the 1,266 meetings that I played opened with "might carry".
   Should the verdict be "will fail" there?
4. **A third hidden member is often missing.** NOTES.md says that from the third meeting three members
   hide their rankings, or two if the dealer finds no such meeting. Taking the 85 states equally, about
   seven in ten of those meetings had only two, so that the two soundings reveal everything.

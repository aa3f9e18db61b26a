# Reviews

## 2027-01-06, of c9b6969
**No bug found.**

### What I tried
- 211 whole terms on the built program, by key, at sizes from 80 by 24 to 200 by 60, against a model
  written for this review. The moves were random, or aimed at winning, granting requests or breaking
  promises. About 49,000 frames of the desk agreed with it on the verdict, the worth, the total, the
  request, the debts and the favors. So did every vote and its reason, each score and the minute book.
  That took in all six requests, granted and missed, 138 votes called in, and three promises broken at
  once. All 1,138 plans given as advice were affordable, won, kept every promise and granted any request.
- 10,031 meetings from the dealer, for meetings 2 to 6 in all 85 states of the debts and grudges. None
  panicked, and the slowest took 0.8 seconds.
- The gavel twice, keys typed ahead into a briefing, keys under the help and the question before
  quitting, reading old minutes, and a new term followed by `q`.
- About 20,000 random keys, with pastes, invalid bytes and resizing. Terminals down to 1 by 1, the
  sidebar at 120 by 24 for every dispute, the largest seed, bad seeds, and no terminal at all.

### For the owner to decide
1. **Ctrl-C ends a term at once, without its number.** `q` asks first and gives `--seed N`. Ctrl-C does
   neither, and a term isn't saved, so a random term can't then be played again. Should the number be
   printed on the way out?
2. **The worth may be a range, where the ticket asks for one number.** This is NOTES.md's open question.
   With `--seed 40`, press → at the first desk: it shows "Worth 0 to 16 points", and the gavel scores 0.
   One number would give away hidden votes.
3. **A meeting can open by saying both that you might win and that you'll lose.** `--seed 40` opens with
   "your proposal might carry · Worth 0 points", above "The agenda that you were dealt loses". NOTES.md
   allows it, but it isn't rare: 271 of the 1,266 meetings that I played opened with "might carry".
   Should the verdict be "will fail" there?
4. **A third hidden member is often missing.** NOTES.md says that from the third meeting three members
   hide their rankings, or two if the dealer finds no such meeting. Taking the 85 states equally, about
   seven in ten of those meetings had only two, so that the two soundings reveal everything.

## 2027-01-06, of 30fd390
**No bug found.** The code is the same as above, so I looked where that review didn't.

### What I tried
All of it was by key, on the built program.
- The rest of the desk, against a new model that lists every way that the hidden votes could fall:
  "Would beat", each wording of "The clerk expects", and the first rival's brackets. About 30,000 frames
  agreed with it, from 176 terms of random moves, 80 to about 300 columns wide and 24 to 70 rows high.
- README.md's gap, that the clerk isn't proved to be sure whenever it could be. In those frames it was
  in doubt of the proposal, a debt or a request only when the hidden votes could decide it.
- The choice of asker, which the tests check in full for just the first three meetings. In all 1,056
  meetings of those terms, a search of every plan with up to two deals chose the same asker, or nobody
  (45 times before the last meeting). Each meeting had a sure win whichever two members were sounded
  out, and took the means that NOTES.md gives and no less.
- The ticket's six cases, and that "so far" starts again at 0 after `n`.
- Ctrl-Z and `fg` with a plan on the desk, a closed terminal, and SIGTERM, SIGHUP, SIGINT and SIGQUIT
  during a roll call. The plan survived the pause, and each signal put the terminal back.
- The roll call's timer while looking back, under the help (it goes on) and on a terminal that's too
  small (it waits). Function keys and keys with modifiers, `NO_COLOR`, `LANG=C` and other `TERM`s.

### For the owner to decide
The four questions above are still open.
1. **`q` twice resigns, though the question offers only `y` and `n`.** With `--seed 6`, press `qq` at the
   desk: the program ends, and leaves no number on the terminal. So a `q` that's held too long loses a
   random term, as Ctrl-C does above. Should only `y` resign?
2. **`n` at the end of a term replaces it without asking.** The minute book and the term's number go
   with it, and no key brings them back. Should it ask first?
3. **Swapping a decoy calls off its deals without saying so.** With `--seed 6`, press `d1p` at the first
   desk, and Mr. Pruitt backs X. Press `d` to look at Y, and twice more to get X back: he now backs
   nothing. NOTES.md has that rule, and his row and the favors show it, but neither the notice nor the
   help mentions it. Should the notice?

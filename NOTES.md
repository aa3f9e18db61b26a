# Notes
These rules are in the player's words. SPEC.md and README.md have the rest.

## Rules that must always hold
1. **No vote comes from nowhere.** A member votes for the motion that they've agreed to back, and
   otherwise for the one that they rank higher. The reason that I'm shown is the real one.
2. **The majority decides.** The winner of each roll call faces the next item on the agenda that I
   set, and the last one left is adopted.
3. **I can always win, but never by doing nothing.** Each meeting can be won, and its request granted
   too, with the favors that I hold when it opens, without guessing or breaking my word. The agenda
   as first dealt loses, and grants no request.
4. **Nobody changes their mind behind my back.** Rankings are fixed when a meeting opens, and what
   I'm shown of them is true.
5. **The clerk doesn't lie.** What it calls certain, of the votes or of a request, is what happens,
   and it gives away nothing that I haven't found out. The verdict and the request's mark are in
   doubt only where the worth allows for both outcomes.
6. **What I'm told of my score and my debts is true,** in each briefing, at the desk and at the end of
   the term. A plan's worth is what I score if I bang the gavel on it, and if it's a range, my score
   is within it. "So far" is the sum of what the term's earlier meetings scored.
7. **My favors add up.** I can't spend a favor that I don't hold. One that I've spent stays with
   that member, as a debt or a grudge, until I've given them my support.
8. **A vote that I'm owed was earned.** A member owes me a vote only for a request that I granted,
   and I can use it only once.
9. **No promise is for a meeting that won't be held.** The game never tells me that I've made one.
10. **No deal goes without a word.** `d` says that deals are off just when it has called some off.
11. **A slip doesn't cost me my term.** No key but `y` at the question, or Ctrl-C, ends an unfinished
    term. Whichever key I leave by, the number of the term that I was playing is left on the
    terminal, and that number and the same moves give the same term.

## Other rules
### Deals
- `c` and `p` replace each other's deal.
- A deal is paid for, or its vote used up, even if it changes no vote or the proposal fails.
- A vote that I've called in is still mine if its deal is called off. Otherwise the roll call's reason
  says that I called it in.
- When `d` calls off the deals for a decoy, that includes votes that I called in. The notice ends
  "Your deal for X is off." or "Your deals for X are off.", with that decoy's letter.
- A grudge works only through the member's ranking, and never overrides a vote. If it cancels a vote
  that they owed me, that's for good, and the corridor says so.
- A promise at the last meeting has the usual price. That meeting's briefing, desk, corridor and
  minutes say that it's left to my successor.

### Requests
- The term's number plus the meeting's is counted round seats 1 to 6, so that 7 is seat 1. The asker
  is the first member from there onward, going round, who has no grudge, no debt either way, and a
  fair request. If there's none, nobody asks.
- A request is fair if the agenda as dealt doesn't grant it, and, whichever two hidden members I sound
  out, some plan is sure to grant it, carry the proposal and keep my promises. That plan leaves no
  roll call's winner in doubt, and has two deals at most, paid for in favors.
- The briefing gives a request in the member's own voice, and plainly. The corridor and the minutes
  say how it went, and the desk shows who owes me a vote.

### The worth
- The worth and the total are on the verdict's line, and keep up with every move. The worth is written
  as in the minute book, and counts favors as the score does.
- The worth is one number whenever it's the same however the hidden members vote, even if a roll call
  is in doubt. Otherwise some hidden rankings would give each end of its range.
- The clerk deduces nothing from how meetings are dealt, except that the agenda as dealt loses and
  grants no request.

### How hard the meetings are
- With everything known, the first meeting can be won by reordering. The second and fourth take a
  decoy or a deal, the third and fifth a deal, and the last two deals. A meeting takes fewer deals if
  I can't afford that many, and granting its request may take more.
- Meetings are dealt from my favors, debts and grudges alone, so a vote that I'm owed may make one
  easier than that.
- From the third meeting three members hide their rankings, or two if the dealer finds no such
  meeting that can be won without guessing.

### Leaving, and the terminal
- The question before quitting gives the term's number as `--seed N`, and says that it plays the term
  again from its start. Another `q` leaves it as it is, and one `n`, Space, Enter or Esc closes it.
- Ctrl-C exits with 130. `y`, and `q` after the score, exit with 0. Each puts the terminal back before
  it prints the term's number. A signal, a bad option or an unusable terminal prints no number.
- On a terminal that's too small, the game says so and waits as it was. I can still quit, and the
  question then begins with how to resign, followed by the term's number.
- Everything fits at 80 by 24, with no words cut off.

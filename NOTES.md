# Notes

## Open questions
None.

## Rules that must always hold
1. **No vote comes from nowhere.** A member votes for the motion that they've agreed to back, and
   otherwise for the one that they rank higher. The reason that I'm shown is the real one.
2. **The majority decides.** The winner of each roll call faces the next item on the agenda that I
   set, and the last one left is adopted.
3. **I can always win, but never by doing nothing.** Each meeting can be won with the favors that I
   hold when it opens, without guessing or breaking my word, and the agenda as first dealt loses.
4. **Nobody changes their mind behind my back.** Rankings are fixed when a meeting opens, and what
   I'm shown of them is true.
5. **The clerk doesn't lie.** What the forecast calls certain is what happens, and it gives away
   nothing that I haven't found out.
6. **My favors add up.** I can't spend a favor that I don't hold. One that I've spent stays with
   that member, as a debt or a grudge, until I've given them my support.
7. **No promise is for a meeting that won't be held.** The game never tells me that I've made one.
8. **What I'm told of my debts and my score is true.** That goes for each briefing, and for the end
   of the term.
9. **A term's number deals that term.** The one that I'm given when I quit is that of the term that
   I was playing, and whichever key I leave by, it's left on the terminal.
10. **A request is never a trap, or a gift.** Every request can be granted while I win, without
    guessing or breaking my word, and never by doing nothing.
11. **A vote that I'm owed was earned.** A member owes me a vote only for a request that I granted,
    and I can use it only once.
12. **The clerk doesn't lie about a request.** What it calls certain of one is what happens, and it
    gives away no hidden ranking.
13. **A plan is worth what I'm told.** When the desk tells me what a plan is worth, that's what I
    score if I bang the gavel on it. When it gives a range, my score is within it.
14. **"So far" is the sum of what the term's earlier meetings scored.**
15. **A slip doesn't cost me my term.** No key but `y` at the question, or Ctrl-C, ends an unfinished
    term.
16. **The desk doesn't contradict itself.** The verdict and the request's mark are in doubt only where
    the worth allows for both outcomes.
17. **No deal goes without a word.** `d` says that deals are off just when it has called some off.

## Other rules
- My support means that the member's favorite wins a roll call at the next meeting.
- A grudge shows in the member's open ranking, which has my proposal last. It never overrides a vote.
- Nobody ranks the proposal or a decoy first.
- A member won't back the motion that they rank last, at any price, and Rev. Amory never trades.
- A member who has declared only a favorite has to be sounded out before they'll deal.
- Each member makes one deal at most in a meeting, and none while they're owed support.
- A vote that I call in is that member's deal, under the same rules, but it takes no favors and
  leaves no debt. `c` and `p` replace each other, and a refusal changes nothing.
- A vote is still mine if I call its deal off. The gavel uses it up, even if it changes no vote, and
  the roll call's reason says that I called it in.
- A vote that I'm owed lasts the term, unless that member comes to bear a grudge. That cancels it for
  good, and the corridor says so. An unused vote scores nothing.
- Swapping or withdrawing a decoy calls off the deals to back it, votes that I called in included. The
  notice then ends "Your deal for X is off." or "Your deals for X are off.", with that decoy's letter.
- A deal is paid for even if it changes no vote, and even if the proposal fails.
- A promise at the last meeting is allowed at the usual price. Its debt is left to my successor, so
  its favors and their points don't come back. That meeting's briefing, desk, corridor and minutes
  say so. The help is the same at every meeting.
- A meeting has one request at most, and the last has none. The term's number plus the meeting's is
  counted round seats 1 to 6, so that 7 is seat 1. The asker is the first member from there onward,
  going round, who has no grudge, no debt either way, and a fair request. If there's none, nobody
  asks.
- A request is fair if the agenda as dealt doesn't grant it, and, whichever two hidden members I sound
  out, some plan is sure to grant it, carry the proposal and keep my promises. That plan leaves no
  roll call's winner in doubt, and has two deals at most, paid for in favors.
- The briefing gives a request in the member's own voice, and plainly. The desk keeps it in view with
  the clerk's forecast, and shows who owes me a vote. The corridor and the minutes say how it went.
- At a meeting with a request, the advice's plan grants it too.
- The desk's two numbers follow the clerk's verdict, on its line, and keep up with every move. The
  worth is written as in the minute book, and counts favors as the score does.
- The worth is one number whenever it's the same however the hidden members vote, even if a roll call
  is in doubt. Otherwise it's a range, and some hidden rankings would give each of its ends.
- I'm told that the agenda as dealt, with no deals, loses and grants no request. The verdict, the
  request's mark and the worth count on that. Nothing else is deduced from how meetings are dealt.
- Members who are owed support, or hold a grudge, don't hide their rankings.
- With everything known, the first meeting can be won by reordering. The second and fourth take a
  decoy or a deal, the third and fifth a deal, and the last two deals. A meeting asks for fewer
  deals if the chair can't afford that many. Granting its request may take more.
- Meetings are dealt from my favors, debts and grudges alone, so a vote that I'm owed may make one
  easier than these rules say.
- A chair who's short of favors may be dealt a simpler meeting, since it has to be winnable with
  what they hold.
- Moving the proposal to the end of the dealt agenda, and buying votes for it with favors, is never
  enough.
- From the third meeting three members hide their rankings, or two if the dealer finds no such
  meeting that can be won without guessing.
- Quitting asks first, until I've reached the review that gives the term's score and number. The
  question gives the number as `--seed N`, and says that it plays the term again from its start.
  Another `q` leaves it as it is, and one `n`, Space, Enter or Esc closes it.
- Ctrl-C ends the game without asking, and exits with 130. `y`, and `q` after the score, exit with 0.
  Each puts the terminal back, and then prints "Play this term again with --seed N". A signal, a bad
  option or an unusable terminal prints no such line.
- `n` after the score starts a new term without asking.
- On a terminal that's too small, the game says so and waits as it was. I can still quit, and the
  question then begins with how to resign, followed by the term's number.
- Everything fits at 80 by 24, with no words cut off.
- The same seed and the same moves give the same term.

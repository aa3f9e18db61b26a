# Notes

## Open questions
None.

## Rules that must always hold
1. **No vote comes from nowhere.** A member votes for the motion that they've agreed to back, and
   otherwise for the one that they rank higher. The reason that I'm shown is the real one.
2. **The majority decides.** The winner of each roll call faces the next item on the agenda that I
   set, and the last one left is adopted.
3. **I can always win, but never by doing nothing.** Each meeting can be won with the favors that I
   hold when it opens, without guessing or breaking my word, and the agenda as first dealt loses.
4. **Nobody changes their mind behind my back.** Rankings are fixed when a meeting opens, and what
   I'm shown of them is true.
5. **The clerk doesn't lie.** What the forecast calls certain is what happens, and it gives away
   nothing that I haven't found out.
6. **My favors add up.** I can't spend a favor that I don't hold. One that I've spent stays with
   that member, as a debt or a grudge, until I've given them my support.
7. **No promise is for a meeting that won't be held.** The game never tells me that I've made one.
8. **What I'm told of my debts and my score is true.** That goes for each briefing, and for the end
   of the term.
9. **A term's number deals that term.** The one that I'm given when I quit is that of the term that
   I was playing.

## Other rules
- My support means that the member's favorite wins a roll call at the next meeting.
- A grudge shows in the member's open ranking, which has my proposal last. It never overrides a vote.
- Nobody ranks the proposal or a decoy first.
- A member won't back the motion that they rank last, at any price, and Rev. Amory never trades.
- A member who has declared only a favorite has to be sounded out before they'll deal.
- Each member makes one deal at most in a meeting, and none while they're owed support.
- Swapping or withdrawing a decoy calls off the deals to back it.
- A deal is paid for even if it changes no vote, and even if the proposal fails.
- A deal at the last meeting is allowed at the usual price. Its debt is left to my successor, so its
  favors and their points don't come back. That meeting's briefing, desk, corridor and minutes say
  so. The help is the same at every meeting.
- Members who are owed support, or hold a grudge, don't hide their rankings.
- With everything known, the first meeting can be won by reordering. The second and fourth take a
  decoy or a deal, the third and fifth a deal, and the last two deals. A meeting asks for fewer
  deals if the chair can't afford that many.
- A chair who's short of favors may be dealt a simpler meeting, since it has to be winnable with
  what they hold.
- Moving the proposal to the end of the dealt agenda, and buying votes for it, is never enough.
- From the third meeting three members hide their rankings, or two if the dealer finds no such
  meeting that can be won without guessing.
- Quitting asks first, until I've reached the review that gives the term's score and number. The
  question gives the number as `--seed N`, and says that it plays the term again from its start.
- On a terminal that's too small, the game says so and waits as it was. I can still quit, and the
  question then begins with how to resign, followed by the term's number.
- The same seed and the same moves give the same term.

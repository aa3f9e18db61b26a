# Chairing the Committee

Hardly anyone likes your proposal, but you chair the committee, and its majorities run in circles.
Order the amendments and trade favors to get your way through a term of six meetings.

    stet build
    tmp/main             # a random term
    tmp/main --seed 1    # the term with this number

It needs a terminal of at least 80 by 24. A term isn't saved, but whichever key you leave by, its
number is left on the terminal, as in "Play this term again with --seed 6".

## How to play
The first two items on the agenda go to a vote, the winner faces the next, and the last one standing
is adopted. You want that to be ★. The seven members vote by their rankings, unless you've made a
deal. As you work, the clerk shows what each motion would beat and how each roll call should go.

| Key | What it does |
|-|-|
| ↑ ↓ or k j | Select an item. |
| ← → or h l | Call it earlier or later. |
| d | Introduce a decoy, swap it for the other, or put it away. Any deals for the one that leaves are off. |
| 1-7 or Tab | Select a member. |
| s | Sound them out. Some declare only their favorite, and you have time for two a meeting. |
| p | Promise your support, so that they back the selected item today. Press it again to call that off. |
| c | Call in a vote that they owe you, for the selected item. Press it again to call that off. |
| r | Go back to the agenda as dealt, with no deals. |
| g | Bang the gavel. Then Space goes on, and ← looks back over the reasons for each vote. |
| ? and q | Help, and quit. Until you've seen your score, `q` asks first, and only `y` resigns. |
| Ctrl-C | Quit without being asked. |

You begin with four favors, and a deal takes one to three. See that the member's favorite wins a roll
call at the next meeting, and you get them back. Otherwise the member holds a grudge: they keep the
favors, won't deal, and rank your proposals last, until a favorite of theirs does win one. A
promise at the last meeting is left to your successor, and its favors don't come back.

Carrying a proposal scores 10, and 1 more for each favor and sounding that's left when you bang the
gavel. A broken promise costs 4. After a defeat, you're shown a plan that would have won.

After the clerk's verdict, "Worth 17 points, 19 so far" gives what this meeting will score if you bang
the gavel now, and the total of the term's earlier meetings. While hidden members' votes could change
the score, you're given the least and the most, as in "Worth 0 to 17 points".

The agenda as dealt always loses, and grants no request. So whenever it's on your desk with no decoy
and no deal, the verdict is "will fail" and any request "✗ won't be granted", whoever is still hidden.
The debts, "Would beat" and "The clerk expects" go only by the votes that you know, even on the dealt
agenda, so they may still be in doubt there.

### Requests
At any meeting but the last, one member may ask something of you. The request is written under the
agenda, where the clerk says whether it will be granted.

| Member | Request |
|-|-|
| Mr. Pruitt | His favorite wins the first roll call. |
| Mrs. Bloom | A decoy wins a roll call. |
| Dr. Okafor | No motion wins more than one roll call. |
| Major Haddock | His favorite wins two or more. |
| Ms. Vance | ★ wins two or more. |
| Lady Thistle | Her favorite wins one with at least five votes. |

The roll calls decide it, whether or not ★ carries. Granting it scores 3, and the member owes you a
vote. Missing it costs nothing, and you're shown a plan that would have won and granted it.

At a later meeting, `c` calls that vote in. It's the member's one deal, under the usual rules, but it
takes no favors and leaves no debt. The gavel uses it up. Until then it lasts the term, unless the
member comes to hold a grudge. An unused vote scores nothing.

## What's proved
The proofs cover the rules below. Throughout, these things are only tested:
- what's drawn on the screen, and which move each key makes
- that the game doesn't crash or hang
- that the six requests are judged as they're worded above
- each member's price, and how many points each thing scores, spare favors and soundings included.

**Votes**
- A member votes for the motion that they agreed to back if it's on the floor, and otherwise never
  for the one that they rank lower. The reason that's recorded is the one that applied.
- Each roll call goes to the majority, and its winner faces the next item on your agenda.

**Your moves**
- Each meeting opens on the agenda as dealt, with no deals and both soundings. Only the gavel ends
  it.
- No key at the desk changes a ranking. The gavel counts votes from the rankings that the term dealt
  for that meeting, on the agenda and deals that are on your desk.
- The agenda can't lose or repeat a motion, and has one decoy at most.
- A move leaves the rest of your plan alone. A deal changes no other deal, a sounding reveals nobody
  else, and changing the decoy calls off just the deals to back it.
- Changing the decoy says that deals are off just when it has called some off. The decoy's letter, and
  whether it says "deal" or "deals", are only tested.
- A deal in force is for a motion on the agenda, with a member who isn't hidden and doesn't rank it
  last. Such a deal is accepted whenever the member is free to trade and you have the favors.
- You can call in a vote just when it's owed and a deal's other rules allow it, whatever favors you
  hold. A refusal changes nothing.
- You can sound out two hidden members in a meeting, and no more.

**The clerk**
- When the clerk is sure whether your proposal will carry, a debt be met or a request be granted, it's
  right, whatever the hidden rankings are.
- On the agenda as dealt, with no deals, it says that your proposal will fail and that no request will
  be granted.
- On any plan, the verdict or the request's mark is in doubt just when the worth allows for both
  outcomes.
- With nobody hidden, it's never in doubt about your proposal, a debt or a request. Beyond that, it
  isn't proved to be sure whenever it could be.
- Each side of a roll call gets at least the votes that the clerk counted for it.
- The clerk is told nothing of a hidden member's ranking but their favorite. A hidden member refuses
  every deal, and never gives ranking the motion last as the reason.

**What a plan is worth**
- If a plan's worth is one number, that's what the gavel scores. If it's a range, the score is within
  it. With nobody hidden, it's one number. That a range is no wider than it has to be is only tested.
- The worth, the verdict and the request's mark don't depend on what a hidden member ranks below their
  favorite.
- A term's total starts at 0, and each gavel adds just that meeting's score.

**Favors**
- You can't spend favors that you don't hold, and none is lost or made. Every promise leaves a debt,
  and a vote that you call in takes no favors and leaves none. A member holds a grudge just when they
  were waiting for their favorite to win a roll call and it didn't.
- A member owes you a vote from when the roll calls grant their request until you use it or they come
  to hold a grudge, and at no other time. You can't use it twice.
- Each meeting opens with the favors, debts and grudges that the last one left, and its record is
  never changed afterward.
- The game treats a meeting as the last just when no other follows it.

**The meetings that you're dealt**
- Every member ranks every motion that could be called, once each, with an amendment first. One who
  holds a grudge ranks your proposal last.
- Three members at most hide their rankings, and none who is owed support or holds a grudge.
- Nobody makes a request at the last meeting, or while they have a grudge or a debt either way.

**Quitting**
- Ctrl-C and signals aside, the game quits only when the term is marked as finished, or for `y` at the
  question. That it's marked just when you've seen your score is only tested.

## What's checked as it runs
The dealer draws meetings at random, and opens only one that passes these checks. It's proved that
no meeting skips them, and that passing them means what's said here.
- The agenda as dealt loses. So does moving your proposal to the end of it, whatever votes you buy
  for the proposal with favors.
- Whichever two hidden members you sound out, some plan that you can afford is sure to win and to
  keep your promises.
- The plan that's saved to show you after a defeat is allowed, wins and keeps your promises.
- If there's a request, the agenda as dealt doesn't grant it, and the saved plan does. Whichever two
  hidden members you sound out, some plan that's paid for in favors is sure to grant it, to win and to
  keep your promises.

The search for those plans isn't proved. If it ever gave a bad one, the dealer would stop with an
error, and the meeting wouldn't open.

## What's only tested
The tests judge the game by a separate model of the votes, in src/model.tests.
- That the dealer always finds such a meeting. It's tried for every meeting of the term, in each of
  the 85 states that the debts and grudges can reach, and on random seeds.
- In those same meetings, that majorities run in circles, that your proposal beats one amendment at
  most, that at least two members hide their rankings, and that no easier means would win than those
  that NOTES.md gives.
- That a request's plan has two deals at most, and leaves no roll call in doubt.
- That the asker is the first member in turn with a fair request. The model tries every plan, for the
  first three meetings.
- That a vote that you're owed changes nothing that's dealt.
- That the dealer's plan can be entered from the keyboard.
- That the same seed gives the same term, and that other seeds give other rankings.
- The score and the members' prices, over random terms.
- That the worth is a range only when hidden rankings could give each of its ends, and that the verdict
  and the request's mark are in doubt only when hidden rankings could decide them.
- That the minute book has the worth and the total that the desk showed, over random terms.
- That quitting asks first until you've seen your score, and that the game waits on a terminal
  that's too small.
- That the number you're given on quitting deals the same term, and that on a small terminal the
  question still shows how to resign.
- That another `q` leaves the question as it is, and that one `n` closes it.
- That whichever key you leave by, the terminal is put back and the term's number is left on it.
- That no key at the desk drops or replaces a deal without saying so.
- That a promise is said to be for the next meeting only if one is held, and is otherwise left to
  your successor.
- Every word of the briefing, in each of those 85 states, and of the end of the term, on random
  terms.
- All that's on the screen. On random meetings, the forecast, the rankings, each vote and its reason,
  the request, the worth, the votes that you're owed and the advice are read back and compared with
  the model, and no frame of the desk may depend on a hidden ranking.

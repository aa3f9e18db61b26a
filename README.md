# Chairing the Committee

Hardly anyone likes your proposal, but you chair the committee, and its majorities run in circles.
Order the amendments and trade favors to get your way through a term of six meetings.

    stet build
    tmp/main             # a random term
    tmp/main --seed 1    # the term with this number, which is shown when a term ends

It needs a terminal of at least 80 by 24. A term isn't saved.

## How to play
The first two items on the agenda go to a vote, the winner faces the next, and the last one standing
is adopted. You want that to be ★. The seven members vote by their rankings, unless you've made a
deal. As you work, the clerk shows what each motion would beat and how each roll call should go.

| Key | What it does |
|-|-|
| ↑ ↓ or k j | Select an item. |
| ← → or h l | Call it earlier or later. |
| d | Introduce a decoy, swap it for the other, or put it away. |
| 1-7 or Tab | Select a member. |
| s | Sound them out. Some declare only their favorite, and you have time for two a meeting. |
| p | Promise your support, so that they back the selected item today. Press it again to call that off. |
| r | Go back to the agenda as dealt, with no deals. |
| g | Bang the gavel. Then Space goes on, and ← looks back over the reasons for each vote. |
| ? and q | Help, and quit. |

You begin with four favors, and a deal takes one to three. See that the member's favorite wins a roll
call at the next meeting, and you get them back. Otherwise the member holds a grudge: they keep the
favors, won't deal, and rank your proposals last, until a favorite of theirs does win one.

Carrying a proposal scores 10, and 1 more for each favor and sounding that's left. A broken promise
costs 4. After a defeat, you're shown a plan that would have won.

## What's proved
- A member votes for the motion that they agreed to back if it's on the floor, and otherwise never
  for the one that they rank lower. The reason that's recorded is the one that applied.
- Each roll call goes to the majority, and its winner faces the next item on your agenda.
- Reordering, decoys, soundings and deals change no ranking, and the gavel counts votes from the
  rankings that the meeting was dealt with. The agenda can't lose or repeat a motion.
- When the clerk says that your proposal will carry or will fail, it does, whatever the hidden
  rankings are.
- You can't spend favors that you don't hold, and none is lost or made. Every deal leaves a debt.
  A member holds a grudge just when they were waiting for their favorite to win a roll call and it
  didn't.

## What's checked as it runs
Before a meeting opens, the dealer plays out a plan that has to win with the favors that you hold,
and the agenda as dealt, which has to lose. It's proved that no meeting skips that check.

## What's only tested
- That the dealer always finds such a meeting. It's tried for every meeting of the term, in each of
  the 85 states that the debts and grudges can reach, and judged by a separate model of the votes.
- That its plan can be entered from the keyboard and keeps your promises, and that there's a sure
  win whichever two members you sound out.
- That majorities run in circles, and that your proposal beats one amendment at most.
- The clerk's vote counts, its word on your promises, and that it's never in doubt when all is known.
- The score, and all that's on the screen, including that it gives away no hidden ranking.

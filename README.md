# Chairing the Committee

This is a turn-based game for the terminal. Hardly anyone likes your proposal, but you chair the
committee, and its majorities run in circles: every motion that you're dealt would lose to another. So
the order of the votes decides the result. You set that order, and trade favors, to get your way
through a term of six meetings.

## Building and running it
The game is written in Stet, and needs a terminal of at least 80 columns by 24 rows.

    stet build
    tmp/main             # plays a random term
    tmp/main --seed 6    # plays the term with this number, from 0 to 4294967295

A term isn't saved. Whichever key you leave by, its number is left on the terminal, as in "Play this
term again with --seed 6".

## A first win
1. Run `tmp/main --seed 6`, and press Space twice, to close the help and the briefing. Your proposal
   is ★, the agenda is ★ B A C, and the clerk says that "your proposal will fail".
2. Type `lllkhhjl`, which changes the agenda to C A B ★. The clerk now says that it "might carry",
   since two members are hiding their rankings.
3. Press `g` to bang the gavel, and then Space to go through the three roll calls. C beats A, B beats
   C, and ★ beats B. The screen says "Carried!", and you've scored 16 points.
4. Press Space to go on to the second meeting, or `q` and then `y` to leave.

## How to play
The first two items on the agenda go to a roll call, the winner faces the next, and the last one
standing is adopted. You want that to be ★. Each of the seven members votes for the motion that they
rank higher, unless you've made a deal with them. The agenda that you're dealt always loses, but every
meeting can be won without guessing or breaking your word. After a defeat, you're shown how.

You arrange each meeting at your desk, with these keys.

| Key | What it does |
|-|-|
| ↑ ↓ or k j | Select an item on the agenda. |
| ← → or h l | Call it earlier or later. |
| d | Introduce a decoy, which is an extra motion, swap it for the other, or put it away. Any deals for the one that leaves are off. |
| 1-7 or Tab | Select a member. |
| s | Sound them out. Some members hide all of their ranking but their favorite, and you have time for two in a meeting. |
| p | Promise your support, so that they back the selected item today. Press it again to call that off. |
| c | Call in a vote that they owe you, for the selected item. Press it again to call that off. |
| r | Go back to the agenda as dealt, with no deals. |
| g | Bang the gavel. Then Space goes on, and ← looks back over the reasons for each vote. |
| ? | Show the help. |
| q | Quit. Until you've seen the term's score, it asks first, and only `y` resigns. |
| Ctrl-C | Quit without being asked. |

At the end of the term, 1-6 show a meeting's minutes, and `n` starts a new term without asking.

### Promises
You begin with four favors, and a promise takes one to three of them. Each member makes one deal at
most in a meeting, and none while you owe them support. A hidden member has to be sounded out first,
nobody backs the motion that they rank last, and Rev. Amory never trades.

To keep a promise, see that the member's favorite wins a roll call at the next meeting, and you get
your favors back. Otherwise the member holds a grudge: they keep the favors, won't deal, and rank your
proposals last, until a favorite of theirs does win one. A promise at the last meeting is left to your
successor, and its favors don't come back.

### Requests
At any meeting but the last, one member may ask something of you. The roll calls decide whether it's
granted, whether or not ★ carries.

| Member | Request |
|-|-|
| Mr. Pruitt | His favorite wins the first roll call. |
| Mrs. Bloom | A decoy wins a roll call. |
| Dr. Okafor | No motion wins more than one roll call. |
| Major Haddock | His favorite wins two or more. |
| Ms. Vance | ★ wins two or more. |
| Lady Thistle | Her favorite wins one with at least five votes. |

Missing a request costs nothing, and you're shown a plan that would have won and granted it. If you
grant it, the member owes you a vote, which you can call in at a later meeting. That's their one deal,
under the usual rules, but it takes no favors and leaves no debt. The gavel uses the vote up. Until
then it lasts the term, unless the member comes to hold a grudge.

### The score
Carrying a proposal scores 10, and 1 more for each favor and sounding that's left when you bang the
gavel. Granting a request scores 3, and breaking a promise costs 4. An unused vote scores nothing.

### The clerk
As you work, the clerk shows what each motion would beat, how each roll call should go, and whether
you'll meet each debt. These go only by the votes that you know, so hidden members can leave them in
doubt.

Above the agenda is the clerk's verdict on your proposal, and below it is any request, with a mark
that says whether it will be granted. These two also count on the fact that the agenda as dealt loses
and grants no request. So with that agenda and no deals they say "will fail" and "✗ won't be granted",
whoever is still hidden.

After the verdict, "Worth 17 points, 19 so far" gives what this meeting will score if you bang the
gavel now, and the total of the term's earlier meetings. While hidden members' votes could change the
score, you're given the least and the most, as in "Worth 0 to 17 points".

## What's proved
`stet prove --thorough` proves the rules below for every term and every move. They're about what the
game works out, and not about how that's drawn on the screen, which is only tested.

**The votes are honest.** A member votes for the motion that they agreed to back if it's on the floor,
and otherwise never for the one that they rank lower. The reason that's recorded is the one that
applied. Each roll call goes to the majority, and its winner faces the next item. No key at the desk
changes a ranking, and the gavel counts the votes from the rankings that were dealt, on the agenda and
deals that are on your desk.

**Your moves follow the rules.** Each meeting opens on the agenda as dealt, with no deals, and only
the gavel ends it. You can sound out two hidden members, and no more. The agenda can't lose or repeat
a motion, and has one decoy at most. Every deal is for a motion on the agenda, with a member who isn't
hidden and doesn't rank it last. Such a deal is accepted just when the member is free to trade, and
you either have the favors for a promise or are owed the vote that you call in. A refusal changes
nothing.

**A move leaves the rest of your plan alone.** A deal changes no other deal, and a sounding reveals
nobody else. Changing the decoy calls off just the deals to back it, and says that deals are off just
when there were some.

**The clerk doesn't lie.** When it's sure of your proposal, a debt or a request, it's right, and with
nobody hidden it's always sure of them. Each side of a roll call gets at least the votes that the
clerk counted for it. On the agenda as dealt, with no deals, it says that your proposal will fail and
that no request will be granted. On any plan, the verdict or the request's mark is in doubt just when
the worth allows for both outcomes.

**Hidden rankings stay hidden.** The clerk is told only a hidden member's favorite, and the worth, the
verdict and the request's mark don't depend on the rest of their ranking. A hidden member refuses
every deal, and never gives ranking the motion last as the reason.

**A plan scores what it's worth.** If the worth is one number, as it always is with nobody hidden,
that's what the gavel scores. If it's a range, the score is within it. A term's total starts at 0, and
each gavel adds just that meeting's score.

**Favors and debts add up.** You can't spend favors that you don't hold, and none is lost or made.
Every promise leaves a debt, and a vote that you call in takes no favors and leaves none. A member
holds a grudge just when they were waiting for their favorite to win a roll call and it didn't. A
member owes you a vote just from when you grant their request until you use the vote or they come to
hold a grudge. Each meeting opens with the favors, debts and grudges that the one before it left, and
its record is never changed afterward. A meeting counts as the last just when no other follows it.

**Meetings are dealt in good order.** Every member ranks every motion that could be called, once each,
with an amendment first, and one who holds a grudge ranks your proposal last. Three members at most
hide their rankings, and none who is owed support or holds a grudge. Nobody makes a request at the
last meeting, or while they have a grudge or a debt either way.

**A slip doesn't end your term.** Apart from Ctrl-C and signals, the game quits only for `y` at the
question, or once the term is marked as finished.

## What's checked as it runs
The dealer draws meetings at random, and opens only one that passes its checks. It's proved that no
meeting skips them, and that passing them means the following.

The agenda as dealt loses, and grants no request. Moving your proposal to the end of it loses too,
whatever votes you buy for the proposal with favors. Whichever two hidden members you sound out, some
plan that you can pay for in favors is sure to win, to keep your promises and to grant any request.
The plan that's saved to show you afterward is allowed, and does all three as well.

The search for those plans isn't proved. If it ever gave a bad one, the game would stop with an error,
and the meeting wouldn't open.

## What's only tested
`stet test --thorough --scripts` runs the tests. Many of them compare the game with a slow, separate
model of the rules, in src/model.tests.

**The screen and the keys.** Nothing proves what's drawn, which move each key makes, or that the game
never crashes or hangs. The tests play whole terms by key, and check that the dealer's plan can be
entered. On random meetings and terms, they read back the briefing, the forecast, the rankings, each
vote and its reason, the request, the worth, the debts, the advice and the minute book, and compare
them with the model. They also check that no frame of the desk depends on a hidden ranking, that no
key drops or replaces a deal without saying so, and that a promise is said to be for the next meeting
only if one is held.

**The prices, the points and the requests.** The proofs take each member's price, the points for each
thing, and the meaning of each request from the code. The tests check those against the model.

**The clerk's doubts.** On random meetings, the worth is a range only when hidden rankings could give
each of its ends, and the verdict and the request's mark are in doubt only when hidden rankings could
decide them.

**The dealer.** The tests deal every meeting of the term in each of the 85 states that the debts and
grudges can reach, and on random seeds, and the dealer always finds a fair one. In each, majorities
run in circles, your proposal beats one amendment at most, at least two members hide their rankings,
and no easier means would win than those that NOTES.md gives. A request's plan has two deals at most,
and leaves no roll call in doubt. Other tests check that the right member asks at the first three
meetings, that a vote that you're owed doesn't change the rankings or the agenda that are dealt, and
that the same seed gives the same term while other seeds give other rankings.

**Leaving.** The term is marked as finished just when you've seen its score, so `q` asks first until
then. Another `q` leaves the question as it is, and one `n` closes it. Whichever key you leave by, the
terminal is put back, and the number that's left on it deals the same term. On a terminal that's too
small, the game waits, and the question still shows how to resign.

## Changing the game
NOTES.md has the rules that must always hold, and the finer ones that this page leaves out. AGENTS.md
says what's in each file.

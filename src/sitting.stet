// What the chair can do before the gavel falls. Nothing here is final, except a sounding.
import ./forecast { Ending, Outlook, Stances }
import ./ledger
import ./meeting { Meeting, Plan, soundings }
import ./members { Seat, seats }
import ./puzzle { Puzzle }
import ./voting { Motion, no_deals }

pub type Sitting {
  pub readonly puzzle: Puzzle,
  pub readonly plan: Plan,
  pub readonly is_hidden: [Bool; seats],
  pub readonly soundings_left: Size,
}
  // No move changes a ranking, or anything else about the meeting.
  claim every method { @puzzle == old @puzzle }
  // Nothing is dropped from the agenda or repeated, and it has at most one decoy.
  claim @puzzle.meeting.allows_agenda(@plan.agenda)
  // The chair never promises more than the favors in hand.
  claim @puzzle.meeting.ledger.can_afford(@plan.bought())
  // Nor is a vote called in that isn't owed.
  claim @puzzle.meeting.allows_call_ins_of(@plan)
  // A deal in force is for a motion on the agenda, which its member doesn't rank last.
  claim @puzzle.meeting.has_backers_for(@plan)
  // Only a private member is hidden, and nobody who's hidden has made a deal.
  claim every seat in 0..seats {
    if @is_hidden[seat] {
      @puzzle.meeting.is_private[seat] and @plan.deals[seat] is none
    }
  }
  // Each private ranking that the chair has learned took one of the two soundings.
  claim @soundings_left + @puzzle.meeting.is_private.count_of(true) - @is_hidden.count_of(true) == 2

pub type Refusal =
  | already_known
  | no_soundings_left
  | never_trades
  | awaits_support
  | holds_grudge
  | not_sounded_out
  | ranks_it_last
  | too_few_favors
  | owes_no_vote

// The agenda is as it was dealt, with no deals, and the chair has both soundings.
pub spec fn Sitting.is_untouched(self) -> Bool {
  @plan == Plan { agenda: @puzzle.meeting.dealt }
    and @is_hidden == @puzzle.meeting.is_private
    and @soundings_left == 2
}

pub fn Sitting.new(take puzzle: Puzzle) -> Sitting {
  claim result.puzzle == puzzle and result.is_untouched()

  plan = Plan { agenda: puzzle.meeting.dealt }
  Sitting { plan, is_hidden: puzzle.meeting.is_private, soundings_left: soundings, puzzle }
}

pub fn Sitting.meeting(self) -> read Meeting { @puzzle.meeting }

pub fn Sitting.stances(self) -> Stances {
  claim result == @puzzle.meeting.stances(@is_hidden)
  claim forecast.are_true_of(result, @puzzle.meeting.rankings)
  claim every seat in 0..seats { (result[seat] is :favors(_)) == @is_hidden[seat] }

  @meeting().stances(@is_hidden)
}

pub fn Sitting.favors_left(self) -> Int {
  claim result >= 0
  claim result == @puzzle.meeting.ledger.favors - ledger.asking_price(@plan.bought())

  books = @meeting().ledger
  books.favors - (books.cost(@plan.bought()) else panic("the deals are affordable"))
}

// The favors and soundings that the chair has had no need of.
pub fn Sitting.spare(self) -> Int { @favors_left() + @soundings_left }

// The ways that the meeting could end if the gavel fell now, for all that the chair knows. The
// worth and both verdicts are taken from these, so that they can't contradict each other.
pub fn Sitting.possible_endings(self) -> List<Ending> {
  spec minutes = @puzzle.meeting.hold(@plan)
  claim any ending in result {
    forecast.is_ending_of(ending, minutes, @puzzle.request, @puzzle.meeting.promises())
  }

  claim if not @is_hidden.has(true) { result.size <= 1 }

  promises = @meeting().promises()
  endings = forecast.endings_by_known_votes(
    @stances(),
    @plan.deals,
    @plan.agenda,
    @puzzle.request,
    promises,
  )
  if @plan.agenda != @meeting().dealt or @plan.deals != no_deals { return endings }

  // It's no secret that doing nothing loses, and grants no request.
  endings.filter(ending => not ending.is_carried and not ending.is_granted)
}

// What the desk says of whether the proposal would be adopted if the gavel fell now.
pub fn Sitting.verdict(self) -> Outlook {
  spec is_carried = @puzzle.meeting.hold(@plan).adopted == :proposal
  claim (result != :sure or is_carried) and (result != :hopeless or not is_carried)

  // It's in doubt just when the endings that the worth counts go both ways.
  claim (result == :in_doubt)
    == (@possible_endings().any(ending => ending.is_carried)
      and @possible_endings().any(ending => not ending.is_carried))

  claim if not @is_hidden.has(true) { result != :in_doubt }
  claim if @plan.agenda == @puzzle.meeting.dealt and @plan.deals == no_deals { result == :hopeless }

  forecast.outlook(@possible_endings(), ending => ending.is_carried)
}

// What the desk says of whether a request would be granted, which is the request's mark.
pub fn Sitting.request_verdict(self) -> Outlook {
  spec is_granted = @puzzle.request is some(asked) and @puzzle.meeting.grants(@plan, asked)
  claim (result != :sure or is_granted) and (result != :hopeless or not is_granted)

  claim (result == :in_doubt)
    == (@possible_endings().any(ending => ending.is_granted)
      and @possible_endings().any(ending => not ending.is_granted))

  claim if not @is_hidden.has(true) { result != :in_doubt }
  claim if @plan.agenda == @puzzle.meeting.dealt and @plan.deals == no_deals { result == :hopeless }

  forecast.outlook(@possible_endings(), ending => ending.is_granted)
}

pub fn Sitting.swap(edit self, position: Size, other: Size) {
  require position < @plan.agenda.size and other < @plan.agenda.size

  spec was = old @plan.agenda
  claim @plan.agenda == was.with_item_at(position, was[other]).with_item_at(other, was[position])
  claim @plan.deals == old @plan.deals and @is_hidden == old @is_hidden
  claim @plan.is_called_in == old @plan.is_called_in

  @plan.agenda.swap(position, other)
}

pub fn Sitting.decoy(self) -> Motion? { @plan.agenda.first_where(motion => motion.is_decoy) }

// Puts a decoy at the head of the agenda, or none. One that it replaces takes its deals with it.
pub fn Sitting.set_decoy(edit self, decoy: Motion?) {
  require decoy is none | some(:x) | some(:y)

  // The other motions stay in their order, and keep their backers.
  spec others = (old @plan.agenda).filter(motion => not motion.is_decoy)
  claim @plan.agenda == if decoy is some(motion) { [motion] + others } else { others }
  claim every seat in 0..seats {
    spec was = (old @plan.deals)[seat]
    @plan.deals[seat] == if was is some(:x) | some(:y) { none } else { was }
  }

  claim every seat in 0..seats {
    @plan.is_called_in[seat] == ((old @plan.is_called_in)[seat] and @plan.deals[seat] is not none)
  }

  claim @is_hidden == old @is_hidden

  for seat in 0..seats {
    if @plan.deals[seat] is some(backed) and backed.is_decoy { @call_off(seat) }
  }

  var agenda = @plan.agenda.filter(motion => not motion.is_decoy)
  if decoy is some(motion) { agenda.insert(0, motion) }
  @plan.agenda = agenda
}

pub fn Sitting.sound_out(edit self, seat: Seat) {
  claim succeeds == (old @is_hidden[seat] and old @soundings_left > 0)
  claim if succeeds {
    not @is_hidden[seat] and @soundings_left == old @soundings_left - 1
  }

  claim if fails { self == old self }

  // It reveals nobody else, and leaves the plan alone.
  claim every other in 0..seats {
    other == seat or @is_hidden[other] == (old @is_hidden)[other]
  }

  claim @plan == old @plan

  if not @is_hidden[seat] { fail Refusal.already_known }
  if @soundings_left == 0 { fail Refusal.no_soundings_left }
  @is_hidden[seat] = false
  @soundings_left -= 1
}

// Why this member won't talk terms at all, whatever the motion.
pub fn Sitting.refusal_to_trade(self, seat: Seat) -> Refusal? {
  if members.at(seat).price is none { return :never_trades }
  match @meeting().ledger.standings[seat] {
    :awaits_support => :awaits_support
    :grudge => :holds_grudge
    :square => if @is_hidden[seat] { :not_sounded_out } else { none }
  }
}

fn Sitting.refusal_to_back(self, seat: Seat, motion: Motion) -> Refusal? {
  // This comes first, so that a refusal never gives away part of a hidden ranking.
  if @refusal_to_trade(seat) is some(refusal) { return refusal }
  if @meeting().would_back(seat, motion) { none } else { :ranks_it_last }
}

// Every other member backs what they did, on the same terms.
pub spec fn has_same_deals_but(seat: Seat, was: Plan, now: Plan) -> Bool {
  every other in 0..seats {
    other == seat
      or (now.deals[other] == was.deals[other]
        and now.is_called_in[other] == was.is_called_in[other])
  }
}

// Promises support later, if the member will back the motion at this position today. It replaces
// any earlier deal with them.
pub fn Sitting.bargain(edit self, seat: Seat, position: Size) {
  require position < @plan.agenda.size

  claim if fails { self == old self }
  claim if succeeds {
    @plan.deals[seat] == some(@plan.agenda[position]) and not @plan.is_called_in[seat]
  }

  // It changes no other deal, moves nothing and reveals nobody.
  claim has_same_deals_but(seat, old @plan, @plan)

  claim @plan.agenda == old @plan.agenda and @is_hidden == old @is_hidden

  // A member who isn't hidden takes any deal that the standing orders allow.
  claim succeeds
    == (not @is_hidden[seat]
      and @puzzle.meeting.would_back(seat, @plan.agenda[position])
      and (@puzzle.meeting.ledger.price(seat) is some(price)
        and ((old @plan).bought()[seat] is not none or price <= (old self).favors_left())))

  // A refusal doesn't give away what a hidden member ranks last.
  claim if @is_hidden[seat] {
    not (fails Refusal.ranks_it_last) and not (fails Refusal.too_few_favors)
  }

  motion = @plan.agenda[position]
  if @refusal_to_back(seat, motion) is some(refusal) { fail refusal }

  var deals = @plan.bought()
  deals[seat] = motion
  prove every other in 0..seats {
    deals[other] is none or @puzzle.meeting.ledger.price(other) is not none
  }

  prove ledger.asking_price(deals)
    == ledger.asking_price(@plan.bought())
      + if @plan.bought()[seat] is none { members.at(seat).price else 0 } else { 0 }
  if not @meeting().ledger.can_afford(deals) { fail Refusal.too_few_favors }
  @plan.deals[seat] = motion
  @plan.is_called_in[seat] = false
}

// Has a member who owes a vote back the motion at this position today. It replaces any earlier deal
// with them, and the vote isn't used up until the gavel falls.
pub fn Sitting.call_in(edit self, seat: Seat, position: Size) {
  require position < @plan.agenda.size

  claim if fails { self == old self }
  claim if succeeds {
    @plan.deals[seat] == some(@plan.agenda[position]) and @plan.is_called_in[seat]
  }

  claim has_same_deals_but(seat, old @plan, @plan)
  claim @plan.agenda == old @plan.agenda and @is_hidden == old @is_hidden

  // A deal's other rules apply, but the favors in hand make no difference.
  claim succeeds
    == (@puzzle.meeting.ledger.owes_chair_a_vote[seat]
      and @puzzle.meeting.ledger.price(seat) is not none
      and not @is_hidden[seat]
      and @puzzle.meeting.would_back(seat, @plan.agenda[position]))

  claim if @is_hidden[seat] { never (fails Refusal.ranks_it_last) }

  if not @meeting().ledger.owes_chair_a_vote[seat] { fail Refusal.owes_no_vote }
  motion = @plan.agenda[position]
  if @refusal_to_back(seat, motion) is some(refusal) { fail refusal }
  @plan.deals[seat] = motion
  @plan.is_called_in[seat] = true
}

pub fn Sitting.call_off(edit self, seat: Seat) {
  claim @plan.deals[seat] is none and not @plan.is_called_in[seat]
  claim has_same_deals_but(seat, old @plan, @plan)
  claim @plan.agenda == old @plan.agenda and @is_hidden == old @is_hidden

  @plan.deals[seat] = none
  @plan.is_called_in[seat] = false
}

// Goes back to the agenda as dealt, with no deals. What was learned stays learned.
pub fn Sitting.start_over(edit self) {
  claim @plan.agenda == @puzzle.meeting.dealt and @plan.deals == no_deals
  claim @is_hidden == old @is_hidden

  @plan = Plan { agenda: @meeting().dealt }
}

// No moves lead to a plan that the standing orders forbid.
pub proof fn is_always_in_order(sitting: Sitting) {
  claim sitting.puzzle.meeting.allows(sitting.plan)

  prove range_list(0, seats).count(seat => {
    sitting.puzzle.meeting.is_private[seat] and sitting.plan.deals[seat] is not none
  }) <= sitting.puzzle.meeting.is_private.count_of(true) - sitting.is_hidden.count_of(true)
}

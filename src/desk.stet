// The chair's desk before the gavel: the sitting, what's selected, and the last thing said.
import ./disputes { Dispute }
import ./members { Seat, seats }
import ./sitting { Refusal, Sitting }
import ./voices
import ./voting { Deals, Motion }

const opening_advice = "The agenda that you were dealt loses. See what ★ would beat, and find a way for that to be left standing when ★ is called."

// A member backs a motion for a promise of the chair's support, or because the chair has called in
// a vote that they owe.
pub type DealKind = promise | call_in

pub type Desk {
  pub readonly dispute: Dispute,
  pub readonly sitting: Sitting,
  // A position on the agenda.
  pub readonly item: Size = 0,
  pub readonly seat: Seat = 0,
  pub readonly notice: Text = opening_advice,
}
  claim every method { @sitting.puzzle == old @sitting.puzzle }
  // A sounding is final.
  claim every method { @sitting.soundings_left <= old @sitting.soundings_left }
  claim every method {
    every seat in 0..seats {
      (old @sitting.is_hidden)[seat] or not @sitting.is_hidden[seat]
    }
  }

pub fn Desk.new(take dispute: Dispute, take sitting: Sitting) -> Desk { Desk { dispute, sitting } }

pub fn Desk.motion(self) -> Motion { @sitting.plan.agenda[@item] }

// The position that's this far from the selected one, if the agenda has it.
fn Desk.item_at(self, step: Int) -> Size? {
  if 0 <= @item + step < @sitting.plan.agenda.size { @item + step } else { none }
}

pub fn Desk.select_item(edit self, step: Int) {
  if @item_at(step) is some(item) { @item = item }
}

pub fn Desk.move_item(edit self, step: Int) {
  item = @item_at(step) else return
  @sitting.swap(@item, item)
  @item = item
}

pub fn Desk.select_seat(edit self, seat: Seat) {
  @seat = seat
  @notice = "{members.at(seat).title}: {voices.of(members.at(seat)).portrait}"
}

pub fn Desk.select_next_seat(edit self) { @select_seat((@seat + 1) % seats) }

// Each press of the key brings out the next decoy, and after the last puts them away.
table decoy_after(decoy: Motion?) -> Motion? {
  none     => :x
  some(:x) => :y
  _        => none
}

pub fn Desk.cycle_decoy(edit self) {
  // It says that deals are off just when it has called some off.
  claim says_deals_are_off(@notice) == (@sitting.plan.deals != old @sitting.plan.deals)

  leaving = @sitting.decoy()
  deals = @sitting.plan.deals

  // There's one decoy at most, so no deal is for the other.
  prove every seat in 0..seats {
    if deals[seat] is some(backed) and backed.is_decoy { leaving == some(backed) }
  }

  arriving = decoy_after(leaving)
  @sitting.set_decoy(arriving)
  @item = 0
  @notice = @announce_decoy(arriving) + announce_lost_deals(deals, leaving)
}

// A notice is only text, so this goes by its last word. The sentence about lost deals comes last,
// and ends in "is off." or "are off.". The one about the decoy ends in "drawer." or in a quotation
// mark and a period, so not even a decoy's title can pass for it.
spec fn says_deals_are_off(notice: Str) -> Bool { notice.ends_with(" off.") }

fn Desk.announce_decoy(self, arriving: Motion?) -> Text {
  claim not says_deals_are_off(result)

  match arriving {
    some(decoy) => "With a straight face, you introduce “{@dispute.title(decoy)}”."
    none => "You put the decoy back in your drawer."
  }
}

fn announce_lost_deals(deals: Deals, leaving: Motion?) -> Text {
  spec is_any_lost = leaving is not none and deals.has(leaving)
  claim if is_any_lost { says_deals_are_off(result) } else { result == "" }

  decoy = leaving else return ""
  match deals.count(deal => deal == some(decoy)) {
    0 => ""
    1 => " Your deal for {decoy.letter} is off."
    else => " Your deals for {decoy.letter} are off."
  }
}

pub fn Desk.sound_out(edit self) {
  @sitting.sound_out(@seat) catch refusal {
    @notice = @explain(refusal)
    return
  }

  member = members.at(@seat)
  @notice = "You take {member.title} to tea. “{voices.of(member).when_sounded_out}”"
}

// Makes this kind of deal for the selected motion, or calls it off if it has been made.
pub fn Desk.toggle_deal(edit self, kind: DealKind) {
  if @has_deal(kind) {
    @sitting.call_off(@seat)
    @notice = @announce_calling_off(kind)
    return
  }

  {
    match kind {
      :promise => @sitting.bargain(@seat, @item)
      :call_in => @sitting.call_in(@seat, @item)
    }
  } catch refusal {
    @notice = @explain(refusal)
    return
  }

  @notice = @announce_deal(kind)
}

// Whether the selected member backs the selected motion, by this kind of deal.
fn Desk.has_deal(self, kind: DealKind) -> Bool {
  plan = @sitting.plan
  plan.deals[@seat] == some(@motion()) and plan.is_called_in[@seat] == (kind is :call_in)
}

fn Desk.announce_deal(self, kind: DealKind) -> Text {
  member = members.at(@seat)
  backing = "{member.title} will back {@motion().letter} today"
  if kind is :call_in {
    return "You call in the vote that you're owed. {backing}, which takes no favors and leaves no debt."
  }

  debt = if @sitting.meeting().is_last {
    "your successor will owe them the support"
  } else {
    "you promise that their favorite will win a roll call at the next meeting"
  }

  "“{voices.of(member).when_offered_a_deal}” {backing}, and {debt}."
}

fn Desk.announce_calling_off(self, kind: DealKind) -> Text {
  name = members.at(@seat).title
  match kind {
    :promise => "You call off your deal with {name}."
    :call_in => "You call off your deal with {name}, who still owes you a vote."
  }
}

pub fn Desk.start_over(edit self) {
  @sitting.start_over()
  @item = 0
  @notice = "The agenda is as it was dealt, and all deals are off."
}

fn Desk.explain(self, refusal: Refusal) -> Text {
  member = members.at(@seat)
  name = member.title
  match refusal {
    :already_known => "You already know where {name} stands."
    :no_soundings_left => "There's no time to sound out anyone else before this meeting."
    :never_trades => "“{voices.of(member).when_offered_a_deal}” {name} never trades."
    :awaits_support => "{name} won't deal again until you've kept your last promise."
    :holds_grudge => "{name} holds a grudge, and won't deal until you've made amends."
    :not_sounded_out => "{name} won't talk terms until you've sounded them out (s)."
    :ranks_it_last => "{name} ranks {@motion().letter} last, and won't back it at any price."
    :too_few_favors => "You haven't enough favors left for {name}."
    :owes_no_vote => "{name} doesn't owe you a vote."
  }
}

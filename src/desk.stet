// The chair's desk before the gavel: the sitting, what's selected, and the last thing said.
import ./disputes { Dispute }
import ./members { Seat, seats }
import ./sitting { Sitting }
import ./voices
import ./voting { Motion }

pub type Desk {
  pub readonly dispute: Dispute,
  pub readonly sitting: Sitting,
  // A position on the agenda.
  pub readonly item: Size = 0,
  pub readonly seat: Seat = 0,
  pub readonly notice: Text,
}

pub fn Desk.new(take dispute: Dispute, take sitting: Sitting) -> Desk {
  Desk { notice: dispute.story, dispute, sitting }
}

pub fn Desk.motion(self) -> Motion { @sitting.plan.agenda[@item] }

// The position that's this far from the selected one, if the agenda has it.
fn Desk.item_at(self, step: Int) -> Size? {
  if 0 <= @item + step < @sitting.plan.agenda.size { @item + step } else { none }
}

pub fn Desk.select_item(edit self, step: Int) {
  if @item_at(step) is some(item) { @item = item }
}

pub fn Desk.move_item(edit self, step: Int) {
  item = @item_at(step) else return
  @sitting.swap(@item, item)
  @item = item
}

pub fn Desk.select_seat(edit self, seat: Seat) {
  @seat = seat
  @notice = "{members.at(seat).title}: {voices.of(members.at(seat)).portrait}"
}

pub fn Desk.select_next_seat(edit self) { @select_seat((@seat + 1) % seats) }

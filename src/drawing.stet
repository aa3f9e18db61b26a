// Draws a meeting's agenda and rankings at random, with no thought for whether it can be won.
import random { Rng }
import ./fairness { has_sound_rankings }
import ./ledger { Ledger }
import ./meeting { Meeting }
import ./members { nobody, seats }
import ./rounds { Round }
import ./voting { Motion, Ranking, Rankings }

const amendments: List<Motion> = [:a, :b, :c, :d, :e]

pub fn draw_meeting(edit rng: Rng, round: Round, ledger: Ledger) -> Meeting {
  claim result.ledger == ledger and has_sound_rankings(result)
  claim result.is_last == (round is :last)

  rivals = amendments[..round.amendments]
  var dealt = [Motion.proposal] + rivals
  rng.shuffle(edit dealt)

  var rankings: Rankings = [dealt; seats]
  for seat, standing in ledger.standings {
    rankings[seat] = draw_ranking(edit rng, rivals, standing is :grudge)
  }

  Meeting { dealt, rankings, is_private: nobody, ledger, is_last: round is :last }
}

// The favorite is always an amendment, so that there's something to promise support for.
fn draw_ranking(edit rng: Rng, rivals: [Motion], has_grudge: Bool) -> Ranking {
  claim every motion: Motion {
    result.has(motion) == (motion == :proposal or motion.is_decoy or rivals.has(motion))
  }

  claim every motion: Motion {
    result.count_of(motion) == rivals.count_of(motion) + Int(motion == :proposal or motion.is_decoy)
  }

  claim rivals.has(result[0])
  claim not has_grudge or result[result.size - 1] == :proposal

  var order = rivals + [Motion.x, Motion.y]
  order.swap(0, rng.below(rivals.size))
  prove every motion: Motion { order.has(motion) == (motion.is_decoy or rivals.has(motion)) }
  spec before = order
  rng.shuffle(edit order[1..])
  prove is_permutation(order[1..], before[1..])  // So the shuffle loses no motion.
  order.insert(if has_grudge { order.size } else { rng.between(1, order.size) }, :proposal)
  order
}

// How each of a term's meetings is to be dealt.
import ./meeting { soundings }
import ./solver { Means }

// `needs` is the least that it takes to win, if the chair can afford it.
pub table Round | amendments: Size | private: Size | needs: Means {
  first         | 3                | 2             | :reordering
  second        | 4                | 2             | :decoy
  third         | 4                | 3             | :one_deal
  fourth        | 5                | 3             | :decoy
  fifth         | 5                | 3             | :one_deal
  last          | 5                | 3             | :two_deals
}

expect Round.all.all(round => round.private <= soundings + 1)

// This file is only here for its proofs. A generic function is proved for the types and functions
// that it's given, so these calls give `probe` a rule and a valuation that could be any at all.

import ./paradoxes { Bundle, Claimant, Options, Ranking, Scorecard, Situation, probe }

pub data Refused {}

// Nothing provides this port, so a proof can only assume that its answers repeat.
pub port Author {
  divide_one(situation: Situation<Int, Int>) pure -> List<Int>?
  value_one(claimant: Claimant<Int>, share: Int) pure -> Int
  divide_many(situation: Situation<Bundle, Ranking>) pure -> List<Bundle>?
  value_many(claimant: Claimant<Ranking>, share: Bundle) pure -> Int
}

pub fn probe_one_good(
  samples: [Situation<Int, Int>],
  options: Options,
  extra_supplies: [Int],
) -> Scorecard<Int, Int> {
  probe(
    situation => Author.divide_one(situation) else fail Refused {},
    samples,
    Author.value_one,
    options,
    extra_supplies,
  )
}

pub fn probe_many_goods(
  samples: [Situation<Bundle, Ranking>],
  options: Options,
  extra_supplies: [Bundle],
) -> Scorecard<Bundle, Ranking> {
  probe(
    situation => Author.divide_many(situation) else fail Refused {},
    samples,
    Author.value_many,
    options,
    extra_supplies,
  )
}

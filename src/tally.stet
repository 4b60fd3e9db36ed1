// Keeps the largest paradox that each claimant has met on one situation.

import ./amounts { Amount }
import ./change { Change }
import ./example { Example, Magnitude }
import ./goods { Goods }

// Says which two outcomes were compared, so that they can be made again and needn't be kept.
pub type Pair<G, R> =
  // The situation as it is, and after this change.
  | change(Change<G, R>)
  // The orders that have these numbers.
  | orders(Size, Size)
  // A supply and a larger one.
  | supplies(G, G)

pub type Tally<G: Goods, R: Owned> {
  pub readonly allowance: Amount,
  // Each claimant's largest size, and the pair that showed it if it's above 0.
  pub readonly sizes: List<Magnitude>,
  pub readonly pairs: List<Pair<G, R>?>,
  // The first pair that showed a size beyond the allowance.
  pub readonly first_break: Pair<G, R>? = none,
  // An example of the first break, if the outcomes that were at hand made one.
  pub example: Example<G, R>? = none,
}
  claim @pairs.size == @sizes.size
  claim every at, size in @sizes { (size > 0) == (@pairs[at] is not none) }
  claim (@first_break is none) == every size in @sizes { size <= @allowance }

pub fn Tally.new(claimants: Size, allowance: Amount) -> Tally<G, R> {
  Tally {
    allowance,
    sizes: List.filled_by(claimants, _ => Magnitude(0)),
    pairs: List.filled_by(claimants, _ => none),
  }
}

pub fn Tally.is_broken(self) -> Bool { @first_break is not none }

// The caller checks that the size is a new largest, since making a pair can mean copying bundles.
pub fn Tally.raise<G: Goods, R: Owned + Copy>(edit self, at: Size, size: i128, pair: Pair<G, R>) {
  require size > @sizes[at]

  @sizes[at] = Magnitude(size)
  @pairs[at] = pair
  if size > @allowance and @first_break is none { @first_break = pair }
}

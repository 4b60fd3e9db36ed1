// Keeps the largest paradox that each claimant has met on one situation.

import ./amounts { Amount }
import ./change { Change }
import ./example { Allowances, Example, Magnitude, Valuation }
import ./goods { Goods }
import ./outcome { Outcome, Rule }
import ./request { Request }
import ./scorecard { Property, allowance_of, breaks }
import ./survival { is_tried, size_in }

// Says which two outcomes were compared, so that they can be made again and needn't be kept.
pub type Pair<G, R> =
  // The situation as it is, and after this change.
  | change(Change<G, R>)
  // The orders that have these numbers.
  | orders(Size, Size)
  // A supply and a larger one.
  | supplies(G, G)

pub type Tally<G: Goods, R: Owned> {
  pub readonly allowance: Amount,
  // Each claimant's largest size, and the pair that showed it if it's above 0.
  pub readonly sizes: List<Magnitude>,
  pub readonly pairs: List<Pair<G, R>?>,
  // The first pair that showed a size beyond the allowance.
  pub readonly first_break: Pair<G, R>? = none,
  // An example of the first break, if the outcomes that were at hand made one.
  pub example: Example<G, R>? = none,
}
  claim @pairs.size == @sizes.size
    and every at, size in @sizes { (size > 0) == (@pairs[at] is not none) }
  claim (@first_break is none) == every size in @sizes { size <= @allowance }

pub fn Tally.new(claimants: Size, allowance: Amount) -> Tally<G, R> {
  Tally {
    allowance,
    sizes: List.filled_by(claimants, _ => Magnitude(0)),
    pairs: List.filled_by(claimants, _ => none),
  }
}

pub fn Tally.is_broken(self) -> Bool { @first_break is not none }

// The caller checks that the size is a new largest, since making a pair can mean copying bundles.
pub fn Tally.raise<G: Goods, R: Owned + Copy>(edit self, at: Size, size: i128, pair: Pair<G, R>) {
  require size > @sizes[at]

  @sizes[at] = Magnitude(size)
  @pairs[at] = pair
  if size > @allowance and @first_break is none { @first_break = pair }
}

// Whether all that the tally holds was really found by the property's trials on this situation.
pub spec fn Tally.is_real<G: Goods, R: Request, E>(
  self,
  property: Property,
  extras: [G],
  allowances: Allowances,
  start: Outcome<G, R>,
  rule: Rule<G, R, E>,
  value: Valuation<G, R>,
) -> Bool {
  opaque

  @allowance == allowance_of(property, allowances)
    and @sizes.size == start.shares.size
    and (every at, entry in @pairs {
      if entry is some(pair) {
        is_tried(pair, property, extras, start.situation)
          and size_in(pair, at, start, rule, value) == @sizes[at]
      }
    })
    and (if @first_break is some(pair) { is_tried(pair, property, extras, start.situation) })
    and if @example is some(found) { is_evidence(found, property, allowances, start, rule, value) }
}

pub spec fn is_evidence<G: Goods, R: Request, E>(
  found: Example<G, R>,
  property: Property,
  allowances: Allowances,
  start: Outcome<G, R>,
  rule: Rule<G, R, E>,
  value: Valuation<G, R>,
) -> Bool {
  opaque

  breaks(found, property, allowances)
    and (if start.comes_from(rule) { found.is_real(rule, value) })
    and found.starts_from(start.situation)
}

// Whether no size has fallen since the earlier tally, and all that was added is real.
pub spec fn Tally.follows<G: Goods, R: Request, E>(
  self,
  earlier: Tally<G, R>,
  property: Property,
  extras: [G],
  allowances: Allowances,
  start: Outcome<G, R>,
  rule: Rule<G, R, E>,
  value: Valuation<G, R>,
) -> Bool {
  @sizes.size == earlier.sizes.size
    and (every at, size in @sizes { earlier.sizes[at] <= size })
    and if earlier.is_real(property, extras, allowances, start, rule, value) {
      @is_real(property, extras, allowances, start, rule, value)
    }
}

// What it means for a property to survive on one situation. Only proofs use this.

import ./change { Change }
import ./example { Allowances, Valuation, is_harmless }
import ./goods { Goods }
import ./orders
import ./outcome { Claimant, Outcome, Rule, Situation, is_possible }
import ./request { Request }
import ./scorecard { Property }
import ./search { departures, lies, splits }

// Whether none of the property's trials shows a paradox.
pub spec fn survives<G: Goods, R: Request, E>(
  property: Property,
  start: Outcome<G, R>,
  rule: Rule<G, R, E>,
  value: Valuation<G, R>,
  allowances: Allowances,
) -> Bool {
  opaque

  count = start.shares.size
  match property {
    :no_envy => every at in 0..count { envies_nobody(at, start, value, allowances) }
    :no_gain_from_lying => every at in 0..count {
      moves_are_harmless(at, lies, start, rule, value, allowances)
    }
    :no_gain_from_splitting => every at in 0..count {
      moves_are_harmless(at, splits, start, rule, value, allowances)
    }
    :no_loss_from_departure => every at in 0..count {
      moves_are_harmless(at, departures, start, rule, value, allowances)
    }
    :no_favoritism => favors_nobody(start, rule, value, allowances)
    :no_loss_from_more => more_is_harmless(start, rule, value)
  }
}

pub spec fn envies_nobody<G: Goods, R>(
  at: Int,
  start: Outcome<G, R>,
  value: Valuation<G, R>,
  allowances: Allowances,
) -> Bool {
  opaque

  claimant = start.situation.claimants.get(at) else return true
  every share in start.shares {
    value(claimant, share) <= value(claimant, start.shares[at]) + allowances.envy
  }
}

pub spec fn moves_are_harmless<G: Goods, R: Request, E>(
  at: Int,
  moves_of: fn(Size, Situation<G, R>) -> List<Change<G, R>>,
  start: Outcome<G, R>,
  rule: Rule<G, R, E>,
  value: Valuation<G, R>,
  allowances: Allowances,
) -> Bool {
  opaque

  if not 0 <= at < start.shares.size { return true }
  if moves_of(at, start.situation) returns moves {
    every change in moves {
      is_harmless_or_skipped(change, start, rule, value, allowances)
    }
  }
}

pub spec fn is_harmless_or_skipped<G: Goods, R: Request, E>(
  change: Change<G, R>,
  start: Outcome<G, R>,
  rule: Rule<G, R, E>,
  value: Valuation<G, R>,
  allowances: Allowances,
) -> Bool {
  opaque

  if judged_shares(change, start.situation, rule) is some(shares) {
    is_harmless(change, start, shares, value, allowances)
  }
}

// Whether no claimant's value differs by more than the allowance between any two of the orders.
pub spec fn favors_nobody<G: Goods, R: Request, E>(
  start: Outcome<G, R>,
  rule: Rule<G, R, E>,
  value: Valuation<G, R>,
  allowances: Allowances,
) -> Bool {
  opaque

  if orders.count(start.shares.size) returns count {
    every at in 0..start.shares.size {
      every first in 0..count {
        every second in 0..count {
          if value_in_order(at, first, start, rule, value) is some(high)
              and value_in_order(at, second, start, rule, value) is some(low) {
            high - low <= allowances.tie_breaking
          }
        }
      }
    }
  }
}

// What a claimant's share is worth in the order that has this number, if that can be judged.
pub spec fn value_in_order<G: Goods, R: Request, E>(
  at: Int,
  order: Int,
  start: Outcome<G, R>,
  rule: Rule<G, R, E>,
  value: Valuation<G, R>,
) -> Int? {
  claimant = start.situation.claimants.get(at) else return none
  if order == 0 { return value(claimant, start.shares[at]) }
  if not 0 < order <= 1 << 56 { return none }
  if not (orders.positions(start.shares.size, order) returns _) { return none }

  positions = orders.positions(start.shares.size, order)
  shares = judged_shares(:reorder(positions), start.situation, rule) else return none
  share = shares.get(positions[at]) else return none
  value(claimant, share)
}

// Whether nobody loses between any judged supply and a larger one, whichever paths they're on.
pub spec fn more_is_harmless<G: Goods, R: Request, E>(
  start: Outcome<G, R>,
  rule: Rule<G, R, E>,
  value: Valuation<G, R>,
) -> Bool {
  opaque

  if start.situation.supply.growth_paths(start.situation.wanted_goods()) returns paths {
    every at, path in paths {
      grows_harmlessly(path, path.size, start, rule, value) and every other in 0..paths.size {
        other == at or crosses_harmlessly(path, paths[other], start, rule, value)
      }
    }
  }
}

// Whether, over this many steps of the path, nobody is ever worse off than with an earlier supply.
pub spec fn grows_harmlessly<G: Goods, R: Request, E>(
  path: [G],
  steps: Int,
  start: Outcome<G, R>,
  rule: Rule<G, R, E>,
  value: Valuation<G, R>,
) -> Bool {
  every step, supply in path {
    if step < steps and judged_shares(:enlarge(supply), start.situation, rule) is some(shares) {
      tops_earlier_steps(shares, path, step, start, rule, value)
    }
  }
}

// Whether everyone likes these shares as much as those of the sample, and of the path's first
// steps.
pub spec fn tops_earlier_steps<G: Goods, R: Request, E>(
  shares: [G],
  path: [G],
  steps: Int,
  start: Outcome<G, R>,
  rule: Rule<G, R, E>,
  value: Valuation<G, R>,
) -> Bool {
  claimants = start.situation.claimants
  nobody_loses(claimants, start.shares, shares, value) and every step, supply in path {
    if step < steps and judged_shares(:enlarge(supply), start.situation, rule) is some(earlier) {
      nobody_loses(claimants, earlier, shares, value)
    }
  }
}

// Whether nobody loses in going from a supply of one path to a larger supply of another.
pub spec fn crosses_harmlessly<G: Goods, R: Request, E>(
  from: [G],
  to: [G],
  start: Outcome<G, R>,
  rule: Rule<G, R, E>,
  value: Valuation<G, R>,
) -> Bool {
  every smaller in from {
    every larger in to {
      if smaller.is_less_than(larger)
          and judged_shares(:enlarge(smaller), start.situation, rule) is some(before)
          and judged_shares(:enlarge(larger), start.situation, rule) is some(after) {
        nobody_loses(start.situation.claimants, before, after, value)
      }
    }
  }
}

pub spec fn nobody_loses<G: Goods, R>(
  claimants: [Claimant<R>],
  before: [G],
  after: [G],
  value: Valuation<G, R>,
) -> Bool {
  before.size == claimants.size
    and after.size == claimants.size
    and every at, claimant in claimants {
      value(claimant, after[at]) >= value(claimant, before[at])
    }
}

// The rule's shares after the change, or none if it refuses or they're impossible.
pub spec fn judged_shares<G: Goods, R: Request, E>(
  change: Change<G, R>,
  situation: Situation<G, R>,
  rule: Rule<G, R, E>,
) -> [G]? {
  if not (change.applied_to(situation) returns _) { return none }
  changed = change.applied_to(situation)
  if rule(changed) returns shares and is_possible(changed, shares) { shares } else { none }
}

// What the sizes of a property's paradoxes are on one situation, and what it means for the property
// to survive. Only proofs use this.

import ./change { Change }
import ./example { Allowances, Magnitude, Valuation, size_of }
import ./goods { Goods, added_supplies }
import ./moves { moves }
import ./orders
import ./outcome { Outcome, Rule, Situation, is_possible }
import ./request { Request }
import ./scorecard { Property, allowance_of }
import ./tally { Pair }

// Whether no pair that the property tries shows a size beyond its allowance.
pub spec fn survives<G: Goods, R: Request, E>(
  property: Property,
  extras: [G],
  start: Outcome<G, R>,
  rule: Rule<G, R, E>,
  value: Valuation<G, R>,
  allowances: Allowances,
) -> Bool {
  opaque

  every pair: Pair<G, R> {
    every at in 0..start.shares.size {
      if is_tried(pair, property, extras, start.situation) {
        size_in(pair, at, start, rule, value) <= allowance_of(property, allowances)
      }
    }
  }
}

// Whether nobody loses more than the allowance between the situation's own supply and the amounts
// of any extra one, going from the smaller to the larger. This doesn't ask which pairs are tried.
pub spec fn withstands<G: Goods, R: Request, E>(
  extras: [G],
  start: Outcome<G, R>,
  rule: Rule<G, R, E>,
  value: Valuation<G, R>,
  allowances: Allowances,
) -> Bool {
  opaque

  every extra in extras {
    any supply: G {
      supply.has_amounts_of(extra) and withstands_one(supply, start, rule, value, allowances)
    }
  }
}

pub spec fn withstands_one<G: Goods, R: Request, E>(
  supply: G,
  start: Outcome<G, R>,
  rule: Rule<G, R, E>,
  value: Valuation<G, R>,
  allowances: Allowances,
) -> Bool {
  (own, allowed) = (start.situation.supply, allowances.more_supply)
  every at in 0..start.shares.size {
    (if own.is_less_than(supply) {
      size_in(:supplies(own, supply), at, start, rule, value) <= allowed
    })
      and if supply.is_less_than(own) {
        size_in(:supplies(supply, own), at, start, rule, value) <= allowed
      }
  }
}

// Whether no pair that the property tries shows a claimant a larger size than this.
pub spec fn bound_every_pair<G: Goods, R: Request, E>(
  sizes: [Magnitude],
  property: Property,
  extras: [G],
  start: Outcome<G, R>,
  rule: Rule<G, R, E>,
  value: Valuation<G, R>,
) -> Bool {
  opaque

  every pair: Pair<G, R> {
    if is_tried(pair, property, extras, start.situation) { bound(sizes, pair, start, rule, value) }
  }
}

pub spec fn bound<G: Goods, R: Request, E>(
  sizes: [Magnitude],
  pair: Pair<G, R>,
  start: Outcome<G, R>,
  rule: Rule<G, R, E>,
  value: Valuation<G, R>,
) -> Bool {
  every at, size in sizes { size_in(pair, at, start, rule, value) <= size }
}

// Whether each size above 0 is shown to its claimant by a pair that the property tries.
pub spec fn all_occur<G: Goods, R: Request, E>(
  sizes: [Magnitude],
  property: Property,
  extras: [G],
  start: Outcome<G, R>,
  rule: Rule<G, R, E>,
  value: Valuation<G, R>,
) -> Bool {
  opaque

  every at, size in sizes {
    size == 0 or any pair: Pair<G, R> {
      is_tried(pair, property, extras, start.situation)
        and size_in(pair, at, start, rule, value) == size
    }
  }
}

// Whether the pair is one that the property's trials compare.
pub spec fn is_tried<G: Goods, R: Request>(
  pair: Pair<G, R>,
  property: Property,
  extras: [G],
  situation: Situation<G, R>,
) -> Bool {
  opaque

  count = situation.claimants.size
  match pair {
    :change(change) => if property == :no_envy {
      change is :compare(at, other) and at < count and other < count and at != other
    } else {
      change is :lie(at, _) | :split(at, _, _) | :leave(at)
        and at < count
        and moves(property, at, situation) returns _
        and any each in moves(property, at, situation) { identical(each, change) }
    }
    :orders(from, to) => property == :no_favoritism
      and orders.count(count) returns _
      and max(from, to) < orders.count(count)
    :supplies(smaller, larger) => {
      if not (situation.wanted_goods() returns _) { return false }
      (own, wanted) = (situation.supply, situation.wanted_goods())
      if not (own.growth_paths(wanted) returns _) { return false }
      paths = own.growth_paths(wanted)
      property == :no_loss_from_more
        and added_supplies(extras, own, paths) returns _
        and is_pair_among(smaller, larger, own, paths, added_supplies(extras, own, paths))
    }
  }
}

// Whether each is the situation's own supply, a grown one or an added one, and they're in order.
pub spec fn is_pair_among<G: Goods>(
  smaller: G,
  larger: G,
  own: G,
  paths: [List<G>],
  added: [G],
) -> Bool {
  (is_among(smaller, own, paths) or is_listed(smaller, added))
    and (is_among(larger, own, paths) or is_listed(larger, added))
    and smaller.is_less_than(larger)
}

pub spec fn is_among<G: Goods>(supply: G, own: G, paths: [List<G>]) -> Bool {
  identical(supply, own) or any path in paths { is_listed(supply, path) }
}

pub spec fn is_listed<G: Goods>(supply: G, supplies: [G]) -> Bool {
  any each in supplies { identical(each, supply) }
}

// The size that a pair shows for the claimant at this position. It's 0 or less if there's no
// paradox, and 0 if the pair can't be judged.
pub spec fn size_in<G: Goods, R: Request, E>(
  pair: Pair<G, R>,
  at: Int,
  start: Outcome<G, R>,
  rule: Rule<G, R, E>,
  value: Valuation<G, R>,
) -> Int {
  match pair {
    :change(change) => size_by(change, at, start, rule, value)
    :orders(from, to) =>
      fall(value_in_order(at, from, start, rule, value), value_in_order(at, to, start, rule, value))
    :supplies(smaller, larger) => fall(
      value_with_supply(at, smaller, start, rule, value),
      value_with_supply(at, larger, start, rule, value),
    )
  }
}

spec fn fall(before: Int?, after: Int?) -> Int {
  if before is some(high) and after is some(low) { high - low } else { 0 }
}

pub spec fn size_by<G: Goods, R: Request, E>(
  change: Change<G, R>,
  at: Int,
  start: Outcome<G, R>,
  rule: Rule<G, R, E>,
  value: Valuation<G, R>,
) -> Int {
  opaque

  if change is :compare(envious, envied) {
    return if at == envious { envy_of(at, envied, start, value) } else { 0 }
  }

  shares = judged_shares(change, start.situation, rule) else return 0
  size_of(change, at, start, shares, value)
}

// How much more the other's share is worth to the claimant than their own.
pub spec fn envy_of<G: Goods, R>(
  at: Int,
  other: Int,
  start: Outcome<G, R>,
  value: Valuation<G, R>,
) -> Int {
  opaque

  claimant = start.situation.claimants.get(at) else return 0
  share = start.shares.get(other) else return 0
  value(claimant, share) - value(claimant, start.shares[at])
}

// What a claimant's share is worth in the order that has this number, if that can be judged.
pub spec fn value_in_order<G: Goods, R: Request, E>(
  at: Int,
  order: Int,
  start: Outcome<G, R>,
  rule: Rule<G, R, E>,
  value: Valuation<G, R>,
) -> Int? {
  opaque

  claimant = start.situation.claimants.get(at) else return none
  if order == 0 { return value(claimant, start.shares[at]) }
  if not 0 < order <= 1 << 56 { return none }
  if not (orders.positions(start.shares.size, order) returns _) { return none }

  positions = orders.positions(start.shares.size, order)
  shares = judged_shares(:reorder(positions), start.situation, rule) else return none
  share = shares.get(positions[at]) else return none
  value(claimant, share)
}

// What a claimant's share of this supply is worth, if that can be judged.
pub spec fn value_with_supply<G: Goods, R: Request, E>(
  at: Int,
  supply: G,
  start: Outcome<G, R>,
  rule: Rule<G, R, E>,
  value: Valuation<G, R>,
) -> Int? {
  opaque

  claimant = start.situation.claimants.get(at) else return none
  if identical(supply, start.situation.supply) { return value(claimant, start.shares[at]) }
  shares = judged_shares(:enlarge(supply), start.situation, rule) else return none
  share = shares.get(at) else return none
  value(claimant, share)
}

// The rule's shares after the change, or none if it refuses or they're impossible.
pub spec fn judged_shares<G: Goods, R: Request, E>(
  change: Change<G, R>,
  situation: Situation<G, R>,
  rule: Rule<G, R, E>,
) -> [G]? {
  if not (change.applied_to(situation) returns _) { return none }
  changed = change.applied_to(situation)
  if rule(changed) returns shares and is_possible(changed, shares) { shares } else { none }
}

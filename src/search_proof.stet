// The terms in which the search's loops are described. Only proofs use this.

part of search

// Whether the tally has only changed if a trial has been judged since.
spec fn Search.has_counted<G: Goods, R: Owned>(
  self,
  earlier: Search<G>,
  tally: Tally<G, R>,
  earlier_tally: Tally<G, R>,
) -> Bool {
  @judged > earlier.judged or (@judged == earlier.judged and identical(tally, earlier_tally))
}

spec fn are_everyone(actors: [Size], count: Int) -> Bool {
  every at in 0..count { actors.has(at) }
}

// Whether the sizes bound a claimant's looks at this many of the shares.
spec fn bound_looks<G: Goods, R>(
  sizes: [Magnitude],
  at: Int,
  shares: Int,
  start: Outcome<G, R>,
  value: Valuation<G, R>,
) -> Bool {
  size = sizes.get(at) else return false
  every other in 0..shares { other == at or envy_of(at, other, start, value) <= size }
}

spec fn bound_moves<G: Goods, R: Request, E>(
  sizes: [Magnitude],
  changes: [Change<G, R>],
  start: Outcome<G, R>,
  rule: Rule<G, R, E>,
  value: Valuation<G, R>,
) -> Bool {
  every change in changes { bound(sizes, :change(change), start, rule, value) }
}

spec fn bound_moves_of<G: Goods, R: Request, E>(
  sizes: [Magnitude],
  property: Property,
  at: Size,
  start: Outcome<G, R>,
  rule: Rule<G, R, E>,
  value: Valuation<G, R>,
) -> Bool {
  moves(property, at, start.situation) returns _
    and bound_moves(sizes, moves(property, at, start.situation), start, rule, value)
}

// Whether these are the least and the most that the claimant has had in this many of the orders.
spec fn are_extremes<G: Goods, R: Request, E>(
  worst: Standing,
  best: Standing,
  at: Int,
  tried: Int,
  start: Outcome<G, R>,
  rule: Rule<G, R, E>,
  value: Valuation<G, R>,
) -> Bool {
  max(worst.order, best.order) < tried
    and value_in_order(at, worst.order, start, rule, value) == worst.value
    and value_in_order(at, best.order, start, rule, value) == best.value
    and every order in 0..tried {
      if value_in_order(at, order, start, rule, value) is some(seen) {
        worst.value <= seen <= best.value
      }
    }
}

// Whether these are the values of the path's first steps.
spec fn records<G: Goods, R: Request, E>(
  values: PathValues,
  path: [G],
  start: Outcome<G, R>,
  rule: Rule<G, R, E>,
  value: Valuation<G, R>,
) -> Bool {
  values.size <= path.size
    and every step, entry in values { is_record(entry, path[step], start, rule, value) }
}

spec fn is_record<G: Goods, R: Request, E>(
  entry: List<Int>?,
  supply: G,
  start: Outcome<G, R>,
  rule: Rule<G, R, E>,
  value: Valuation<G, R>,
) -> Bool {
  opaque

  if entry is some(seen) {
    seen.size == start.shares.size
      and every at, own in seen { value_with_supply(at, supply, start, rule, value) == own }
  } else {
    every at in 0..start.shares.size { value_with_supply(at, supply, start, rule, value) is none }
  }
}

// Whether the sizes bound the losses to each of the path's first supplies, from any before it.
spec fn bound_path<G: Goods, R: Request, E>(
  sizes: [Magnitude],
  path: [G],
  steps: Int,
  start: Outcome<G, R>,
  rule: Rule<G, R, E>,
  value: Valuation<G, R>,
) -> Bool {
  every step in 0..steps { bound_step(sizes, path, step, start, rule, value) }
}

spec fn bound_step<G: Goods, R: Request, E>(
  sizes: [Magnitude],
  path: [G],
  step: Int,
  start: Outcome<G, R>,
  rule: Rule<G, R, E>,
  value: Valuation<G, R>,
) -> Bool {
  larger = path.get(step) else return true
  bound(sizes, :supplies(start.situation.supply, larger), start, rule, value)
    and every from in 0..step {
      bound(sizes, :supplies(path[from], larger), start, rule, value)
    }
}

// Whether each supply of the path makes a pair with the situation's own, and with each before it.
spec fn is_tried_path<G: Goods, R: Request>(
  path: [G],
  extras: [G],
  situation: Situation<G, R>,
) -> Bool {
  opaque

  every to, larger in path {
    is_tried(:supplies(situation.supply, larger), :no_loss_from_more, extras, situation)
      and every from in 0..to {
        is_tried(:supplies(path[from], larger), :no_loss_from_more, extras, situation)
      }
  }
}

// Whether the sizes bound the losses from a supply of one path to a larger supply of another.
spec fn bound_crossing<G: Goods, R: Request, E>(
  sizes: [Magnitude],
  from: [G],
  to: [G],
  start: Outcome<G, R>,
  rule: Rule<G, R, E>,
  value: Valuation<G, R>,
) -> Bool {
  every larger in to {
    every smaller in from {
      if smaller.is_less_than(larger) {
        bound(sizes, :supplies(smaller, larger), start, rule, value)
      }
    }
  }
}

// Whether any two supplies make a pair, among the situation's own, the paths' and the added ones.
spec fn are_tried_together<G: Goods, R: Request>(
  paths: [List<G>],
  added: [G],
  property: Property,
  extras: [G],
  situation: Situation<G, R>,
) -> Bool {
  every smaller: G {
    every larger: G {
      if is_pair_among(smaller, larger, situation.supply, paths, added) {
        is_tried(:supplies(smaller, larger), property, extras, situation)
      }
    }
  }
}

// Whether the sizes bound the losses between any two of those supplies.
spec fn bound_together<G: Goods, R: Request, E>(
  sizes: [Magnitude],
  paths: [List<G>],
  added: [G],
  start: Outcome<G, R>,
  rule: Rule<G, R, E>,
  value: Valuation<G, R>,
) -> Bool {
  every smaller: G {
    every larger: G {
      if is_pair_among(smaller, larger, start.situation.supply, paths, added) {
        bound(sizes, :supplies(smaller, larger), start, rule, value)
      }
    }
  }
}

spec fn have_same_sizes<G: Goods>(values: [PathValues], paths: [List<G>]) -> Bool {
  values.size == paths.size and every at, path in paths { values[at].size == path.size }
}

spec fn records_all<G: Goods, R: Request, E>(
  values: [PathValues],
  paths: [List<G>],
  start: Outcome<G, R>,
  rule: Rule<G, R, E>,
  value: Valuation<G, R>,
) -> Bool {
  have_same_sizes(values, paths)
    and every at, path in paths { records(values[at], path, start, rule, value) }
}

spec fn are_skipped(values: PathValues) -> Bool {
  every entry in values { entry is none }
}

spec fn are_peaks<G: Goods, R: Request, E>(
  peaks: [Peak],
  path: [G],
  steps: Int,
  start: Outcome<G, R>,
  rule: Rule<G, R, E>,
  value: Valuation<G, R>,
) -> Bool {
  opaque

  every at, peak in peaks { is_peak(peak, at, path, steps, start, rule, value) }
}

// Whether this is the most that the claimant has had, over this many steps of the path.
spec fn is_peak<G: Goods, R: Request, E>(
  peak: Peak,
  at: Int,
  path: [G],
  steps: Int,
  start: Outcome<G, R>,
  rule: Rule<G, R, E>,
  value: Valuation<G, R>,
) -> Bool {
  own = start.situation.supply
  peak.steps <= steps <= path.size
    and value_with_supply(
      at,
      if peak.steps == 0 { own } else { path[peak.steps - 1] },
      start,
      rule,
      value,
    ) == peak.value
    and (if value_with_supply(at, own, start, rule, value) is some(seen) { seen <= peak.value })
    and every step in 0..steps {
      if value_with_supply(at, path[step], start, rule, value) is some(seen) { seen <= peak.value }
    }
}

proof fn moves_are_all_pairs<G: Goods, R: Request, E>(
  sizes: [Magnitude],
  property: Property,
  extras: [G],
  start: Outcome<G, R>,
  rule: Rule<G, R, E>,
  value: Valuation<G, R>,
) {
  require property is not :no_envy | :no_favoritism | :no_loss_from_more

  claim if every at in 0..start.shares.size {
    bound_moves_of(sizes, property, at, start, rule, value)
  } {
    bound_every_pair(sizes, property, extras, start, rule, value)
  }
}

// A supply is only below the later ones of its own path, and some of the last path's.
proof fn paths_are_all_pairs<G: Goods, R: Request, E>(
  sizes: [Magnitude],
  paths: [List<G>],
  smaller: G,
  larger: G,
  start: Outcome<G, R>,
  rule: Rule<G, R, E>,
  value: Valuation<G, R>,
) {
  spec own = start.situation.supply
  spec last = paths.size - 1
  spec is_bounded = (every path in paths { bound_path(sizes, path, path.size, start, rule, value) })
    and every at in 0..last {
      bound_crossing(sizes, paths[at], paths[last], start, rule, value)
    }

  require every path in paths { rises(own, path) }
  require every from in 0..paths.size {
    every to in 0..last { from == to or never_below(paths[from], paths[to]) }
  }

  require is_among(smaller, own, paths), is_among(larger, own, paths), smaller.is_less_than(larger)

  claim if is_bounded { bound(sizes, :supplies(smaller, larger), start, rule, value) }
}

// An extra supply's amounts are in a pair with the situation's own supply, if they can be compared.
proof fn extras_are_paired<G: Goods, R: Request, E>(
  extras: [G],
  paths: [List<G>],
  added: [G],
  start: Outcome<G, R>,
  rule: Rule<G, R, E>,
  value: Valuation<G, R>,
  allowances: Allowances,
) {
  spec own = start.situation.supply

  require are_tried_together(paths, added, :no_loss_from_more, extras, start.situation)
  require every extra in extras {
    if own.is_less_than(extra) or extra.is_less_than(own) {
      holds_amounts(added, extra) or any path in paths { holds_amounts(path, extra) }
    }
  }

  claim if survives(:no_loss_from_more, extras, start, rule, value, allowances) {
    withstands(extras, start, rule, value, allowances)
  }

  if not survives(:no_loss_from_more, extras, start, rule, value, allowances) { return }

  // A supply that's tried is paired with the situation's own, whichever is the larger.
  prove every supply: G {
    if is_among(supply, own, paths) or is_listed(supply, added) {
      withstands_one(supply, start, rule, value, allowances)
    }
  }

  // One that's neither larger nor smaller can't show a loss.
  prove every extra in extras {
    own.is_less_than(extra)
      or extra.is_less_than(own)
      or (extra.has_amounts_of(extra) and withstands_one(extra, start, rule, value, allowances))
  }
}

// The trials of favoritism.

part of search

// What a claimant's share is worth in the order that has this number.
data Standing { order: Size, value: Int }

// Compares each claimant's worst order with their best. Two orders can both be within the allowance
// of the sample's, and still be too far from each other.
fn Search.try_orders<G: Goods, R: Request, E>(
  edit self,
  edit tally: Tally<G, R>,
  edit audit: Audit<G, R>,
  start: Outcome<G, R>,
  rule: Rule<G, R, E>,
  value: Valuation<G, R>,
) {
  proved require @property == :no_favoritism, tally.sizes.size == start.shares.size

  claim tally.follows(old tally, @property, @extras, @allowances, start, rule, value)
    and @has_counted(old self, tally, old tally)
  claim if not @can_stop(tally) {
    bound_every_pair(tally.sizes, @property, @extras, start, rule, value)
  }

  claim audit.follows(old audit, rule, Audit<G, R>.check returned none)

  claimants = start.situation.claimants
  var worst = values_in(start, value).map(own => Standing { order: 0, value: own })
  var best = copy worst
  for order in 1..orders.count(claimants.size) {
    invariant audit.follows(old audit, rule, Audit<G, R>.check returned none)
    invariant tally.follows(old tally, @property, @extras, @allowances, start, rule, value)
      and @has_counted(old self, tally, old tally)
    invariant worst.size == claimants.size and best.size == claimants.size
    invariant every at in 0..claimants.size { best[at].value - worst[at].value <= tally.sizes[at] }
    invariant every at in 0..claimants.size {
      are_extremes(worst[at], best[at], at, order, start, rule, value)
    }

    positions = orders.positions(claimants.size, order)
    outcome = @run_trial(edit audit, :reorder(positions), start, rule) else continue
    values =
      List.filled_by(claimants.size, at => value(claimants[at], outcome.shares[positions[at]]))
    prove every at, now in values { value_in_order(at, order, start, rule, value) == now }
    @weigh_order(edit tally, edit worst, edit best, values, order, start, rule, value)
    if @can_stop(tally) { return }
  }
}

// Given the values in one order, tallies the gap between each claimant's worst order and their
// best.
fn Search.weigh_order<G: Goods, R: Request, E>(
  self,
  edit tally: Tally<G, R>,
  edit worst: List<Standing>,
  edit best: List<Standing>,
  values: [Int],
  order: Size,
  start: Outcome<G, R>,
  rule: Rule<G, R, E>,
  value: Valuation<G, R>,
) {
  proved require worst.size == values.size,
    best.size == values.size,
    tally.sizes.size == values.size
  proved require every from in 0..=order {
    every to in 0..=order {
      is_tried(:orders(from, to), @property, @extras, start.situation)
    }
  }

  spec is_ready = every at, now in values {
    value_in_order(at, order, start, rule, value) == now
      and are_extremes((old worst)[at], (old best)[at], at, order, start, rule, value)
  }

  claim worst.size == values.size and best.size == values.size and tally.sizes.size == values.size
  claim if is_ready {
    tally.follows(old tally, @property, @extras, @allowances, start, rule, value)
  }

  claim every at in 0..values.size { best[at].value - worst[at].value <= tally.sizes[at] }
  claim every at in 0..values.size {
    if is_ready {
      are_extremes(worst[at], best[at], at, order + 1, start, rule, value)
    }
  }

  for at, now in values {
    invariant if is_ready {
      tally.follows(old tally, @property, @extras, @allowances, start, rule, value)
    }

    invariant every each in 0..values.size {
      if is_ready {
        are_extremes(
          worst[each],
          best[each],
          each,
          if each < at { order + 1 } else { order },
          start,
          rule,
          value,
        )
      }
    }

    if now < worst[at].value { worst[at] = Standing { order, value: now } }
    if now > best[at].value { best[at] = Standing { order, value: now } }
    gap = difference(best[at].value, worst[at].value)
    if gap > tally.sizes[at] {
      tally.raise(at, gap, :orders(best[at].order, worst[at].order))
    }
  }
}

// The trials of favoritism.

part of search

// What a claimant's share is worth in the order that has this number.
data Standing { order: Size, value: Int }

// Compares each claimant's worst order with their best. Two orders can both be within the allowance
// of the sample's, and still be too far from each other.
fn Search.try_orders<G: Goods, R: Request, E>(
  edit self,
  edit tally: Tally<G, R>,
  edit audit: Audit<G, R>,
  start: Outcome<G, R>,
  rule: Rule<G, R, E>,
  value: Valuation<G, R>,
) {
  proved require @property == :no_favoritism, tally.sizes.size == start.shares.size

  claim tally.follows(old tally, @property, @allowances, start, rule, value)
    and @has_counted(old self, tally, old tally)
  claim if not @can_stop(tally) { bound_every_pair(tally.sizes, @property, start, rule, value) }
  claim audit.follows(old audit, rule, Audit<G, R>.check returned none)

  claimants = start.situation.claimants
  var worst = values_in(start, value).map(own => Standing { order: 0, value: own })
  var best = copy worst
  count = orders.count(claimants.size)
  for order in 1..count {
    invariant audit.follows(old audit, rule, Audit<G, R>.check returned none)
    invariant tally.follows(old tally, @property, @allowances, start, rule, value)
      and @has_counted(old self, tally, old tally)
    invariant are_real(worst, count, start, rule, value)
      and are_real(best, count, start, rule, value)
    invariant every at in 0..claimants.size { best[at].value - worst[at].value <= tally.sizes[at] }
    invariant every at in 0..claimants.size {
      every done in 0..order {
        if value_in_order(at, done, start, rule, value) is some(seen) {
          worst[at].value <= seen <= best[at].value
        }
      }
    }

    positions = orders.positions(claimants.size, order)
    outcome = @run_trial(edit audit, :reorder(positions), start, rule) else continue
    prove every at, claimant in claimants {
      value_in_order(at, order, start, rule, value)
        == value(claimant, outcome.shares[positions[at]])
    }

    for at, claimant in claimants {
      invariant tally.follows(old tally, @property, @allowances, start, rule, value)
      invariant are_real(worst, count, start, rule, value)
        and are_real(best, count, start, rule, value)
      invariant every each in 0..claimants.size {
        best[each].value - worst[each].value <= tally.sizes[each]
      }

      invariant every each in 0..claimants.size {
        every done in 0..if each < at { order + 1 } else { order } {
          if value_in_order(each, done, start, rule, value) is some(seen) {
            worst[each].value <= seen <= best[each].value
          }
        }
      }

      standing = Standing { order, value: value(claimant, outcome.shares[positions[at]]) }
      if standing.value < worst[at].value { worst[at] = standing }
      if standing.value > best[at].value { best[at] = standing }
      gap = difference(best[at].value, worst[at].value)
      if gap > tally.sizes[at] {
        tally.raise(at, gap, :orders(best[at].order, worst[at].order))
      }
    }

    if @can_stop(tally) { return }
  }
}

// Runs the trials of one property.

import ./change { Change }
import ./example { Allowances, Example, Valuation, exceeds_by, judge }
import ./goods { Goods, rises }
import ./orders
import ./outcome { Audit, Claimant, Outcome, Rule, Situation }
import ./request { Request }
import ./scorecard { Property, breaks }
import ./survival {
  crosses_harmlessly, envies_nobody, favors_nobody, grows_harmlessly, is_harmless_or_skipped,
  judged_shares, more_is_harmless, moves_are_harmless, nobody_loses, survives, tops_earlier_steps,
  value_in_order,
}

// Counts a property's trials, over all the situations that it's tried on.
pub type Search {
  pub readonly property: Property,
  pub readonly allowances: Allowances,
  pub readonly judged: Int = 0,
  pub readonly skipped: Int = 0,
}

pub fn Search.new(property: Property, allowances: Allowances) -> Search {
  Search { property, allowances }
}

// Tries changes to one situation, until one of them breaks the property. Only those for whom
// `may_act` is true will envy, lie, split or leave.
pub fn Search.find<G: Goods, R: Request, E>(
  edit self,
  edit audit: Audit<G, R>,
  start: Outcome<G, R>,
  rule: Rule<G, R, E>,
  value: Valuation<G, R>,
  may_act: fn(Claimant<R>) -> Bool,
) -> Example<G, R>? {
  claim if result is none and start.situation.claimants.all(may_act) {
    survives(@property, start, rule, value, @allowances)
  }

  claim if result is some(found) { breaks(found, @property, @allowances) }
  claim if result is some(found) and start.comes_from(rule) { found.is_real(rule, value) }
  claim if result is some(found) { found.starts_from(start.situation) }
  claim audit.follows(old audit, rule, Audit<G, R>.check returned none)

  claimants = start.situation.claimants
  actors = List.filled_by(claimants.size, at => at).filter(at => may_act(claimants[at]))
  prove if claimants.all(may_act) {
    every at in 0..claimants.size { actors.has(at) }
  }

  match @property {
    :no_envy => @compare_shares(start, value, actors)
    :no_favoritism => @try_orders(edit audit, start, rule, value)
    :no_gain_from_lying => @try_moves(edit audit, start, rule, value, actors, lies)
    :no_gain_from_splitting => @try_moves(edit audit, start, rule, value, actors, splits)
    :no_loss_from_departure => @try_moves(edit audit, start, rule, value, actors, departures)
    :no_loss_from_more => @grow_supply(edit audit, start, rule, value)
  }
}

// Each look that one claimant takes at another's share is a trial.
fn Search.compare_shares<G: Goods, R: Request>(
  edit self,
  start: Outcome<G, R>,
  value: Valuation<G, R>,
  actors: [Int],
) -> Example<G, R>? {
  claim if result is none {
    every at in actors { envies_nobody(at, start, value, @allowances) }
  }

  for at in actors {
    for other in 0..start.shares.size {
      if other == at { continue }
      @judged += 1
      found = judge(:compare(at, other), start, start, value, @allowances)
      if found is not none { return found }
    }
  }

  none
}

// What a claimant's share is worth in the order that has this number.
data Standing { order: Size, value: Int }

spec fn are_close(worst: [Standing], best: [Standing], count: Int, allowances: Allowances) -> Bool {
  worst.size == count
    and best.size == count
    and every at in 0..count { best[at].value - worst[at].value <= allowances.tie_breaking }
}

// Compares each claimant's worst order with their best. Two orders can both be within the allowance
// of the sample's, and still be too far from each other.
fn Search.try_orders<G: Goods, R: Request, E>(
  edit self,
  edit audit: Audit<G, R>,
  start: Outcome<G, R>,
  rule: Rule<G, R, E>,
  value: Valuation<G, R>,
) -> Example<G, R>? {
  claim if result is some(found) and start.comes_from(rule) { found.is_real(rule, value) }
  claim if result is some(found) { found.starts_from(start.situation) }
  claim audit.follows(old audit, rule, Audit<G, R>.check returned none)
  claim if result is none { favors_nobody(start, rule, value, @allowances) }

  claimants = start.situation.claimants
  var worst = List.filled_by(claimants.size, at => Standing {
    order: 0,
    value: value(claimants[at], start.shares[at]),
  })

  var best = copy worst
  for order in 1..orders.count(claimants.size) {
    invariant audit.follows(old audit, rule, Audit<G, R>.check returned none)
    invariant are_close(worst, best, claimants.size, @allowances)
    invariant every at in 0..claimants.size {
      every done in 0..order {
        if value_in_order(at, done, start, rule, value) is some(seen) {
          worst[at].value <= seen <= best[at].value
        }
      }
    }

    positions = orders.positions(claimants.size, order)
    outcome = @run_trial(edit audit, :reorder(positions), start, rule) else continue
    prove every at, claimant in claimants {
      value_in_order(at, order, start, rule, value)
        == value(claimant, outcome.shares[positions[at]])
    }

    for at, claimant in claimants {
      invariant are_close(worst, best, claimants.size, @allowances)
      invariant every each in 0..claimants.size {
        every done in 0..if each < at { order + 1 } else { order } {
          if value_in_order(each, done, start, rule, value) is some(seen) {
            worst[each].value <= seen <= best[each].value
          }
        }
      }

      standing = Standing { order, value: value(claimant, outcome.shares[positions[at]]) }
      if standing.value < worst[at].value { worst[at] = standing }
      if standing.value > best[at].value { best[at] = standing }
      if exceeds_by(best[at].value, worst[at].value, @allowances.tie_breaking) {
        to_best: Change<G, R> = :reorder(orders.positions(claimants.size, best[at].order))
        to_worst: Change<G, R> =
          :reorder(orders.between(claimants.size, best[at].order, worst[at].order))
        before = run_again(edit audit, to_best, start, rule)
        after = run_again(edit audit, to_worst, before, rule)
        found = judge(to_worst, before, after, value, @allowances)
          else panic("the two orders were too far apart when they were first tried")
        return found
      }
    }
  }

  none
}

// Lets each claimant in turn make each of their moves, while the others stay as they are.
fn Search.try_moves<G: Goods, R: Request, E>(
  edit self,
  edit audit: Audit<G, R>,
  start: Outcome<G, R>,
  rule: Rule<G, R, E>,
  value: Valuation<G, R>,
  actors: [Int],
  moves_of: fn(Size, Situation<G, R>) -> List<Change<G, R>>,
) -> Example<G, R>? {
  claim if result is some(found) and start.comes_from(rule) { found.is_real(rule, value) }
  claim if result is some(found) { found.starts_from(start.situation) }
  claim audit.follows(old audit, rule, Audit<G, R>.check returned none)
  claim if result is none {
    every at in actors {
      moves_are_harmless(at, moves_of, start, rule, value, @allowances)
    }
  }

  for done, at in actors {
    invariant audit.follows(old audit, rule, Audit<G, R>.check returned none)
    invariant every earlier in actors[..done] {
      moves_are_harmless(earlier, moves_of, start, rule, value, @allowances)
    }

    moves = moves_of(at, start.situation)
    for tried, change in moves {
      invariant audit.follows(old audit, rule, Audit<G, R>.check returned none)
      invariant every earlier in moves[..tried] {
        is_harmless_or_skipped(earlier, start, rule, value, @allowances)
      }

      after = @run_trial(edit audit, change, start, rule) else continue
      found = judge(change, start, after, value, @allowances)
      if found is not none { return found }
    }
  }

  none
}

// For each supply of a path, what each claimant's share is worth, or none if it was skipped.
type PathValues = List<List<Int>?>

// Whether these are the values of the path's first steps.
spec fn records<G: Goods, R: Request, E>(
  values: PathValues,
  path: [G],
  start: Outcome<G, R>,
  rule: Rule<G, R, E>,
  value: Valuation<G, R>,
) -> Bool {
  claimants = start.situation.claimants
  values.size <= path.size and every step, entry in values {
    if judged_shares(:enlarge(path[step]), start.situation, rule) is some(shares) {
      shares.size == claimants.size
        and entry is some(seen)
        and seen.size == claimants.size
        and every at, claimant in claimants { seen[at] == value(claimant, shares[at]) }
    }
  }
}

// Looks for a loss between any two supplies that can be judged, first along each path, and then
// from one path to another. Each supply is one trial, however many others it's compared with.
fn Search.grow_supply<G: Goods, R: Request, E>(
  edit self,
  edit audit: Audit<G, R>,
  start: Outcome<G, R>,
  rule: Rule<G, R, E>,
  value: Valuation<G, R>,
) -> Example<G, R>? {
  claim if result is some(found) and start.comes_from(rule) { found.is_real(rule, value) }
  claim if result is some(found) { found.starts_from(start.situation) }
  claim audit.follows(old audit, rule, Audit<G, R>.check returned none)
  claim if result is none { more_is_harmless(start, rule, value) }

  paths = start.situation.supply.growth_paths(start.situation.wanted_goods())
  var values = List<PathValues>()
  for done, path in paths {
    invariant audit.follows(old audit, rule, Audit<G, R>.check returned none)
    invariant values.size == done and every at in 0..done {
      grows_harmlessly(paths[at], paths[at].size, start, rule, value)
        and values[at].size == paths[at].size
        and records(values[at], paths[at], start, rule, value)
    }

    var seen = PathValues()
    found = @follow_path(edit audit, start, rule, value, path, edit seen)
    if found is not none { return found }
    values.push(seen)
  }

  last = paths.size - 1
  for at in 0..last {
    invariant audit.follows(old audit, rule, Audit<G, R>.check returned none)
    invariant every done in 0..at {
      crosses_harmlessly(paths[done], paths[last], start, rule, value)
    }

    (from, to) = find_loss(paths[at], values[at], paths[last], values[last]) else continue
    before = run_again(edit audit, :enlarge(paths[at][from]), start, rule)
    after = run_again(edit audit, :enlarge(paths[last][to]), start, rule)
    found = judge(:enlarge(paths[last][to]), before, after, value, @allowances)
      else panic("someone lost between the two supplies when they were first tried")
    return found
  }

  none
}

// Compares each supply with the one before it, since a claimant can lose what an earlier step gave
// them without ever falling below where they started. Adds the values of each to `seen`.
fn Search.follow_path<G: Goods, R: Request, E>(
  edit self,
  edit audit: Audit<G, R>,
  start: Outcome<G, R>,
  rule: Rule<G, R, E>,
  value: Valuation<G, R>,
  path: [G],
  edit seen: PathValues,
) -> Example<G, R>? {
  proved require seen.is_empty(), rises(start.situation.supply, path)

  claim if result is some(found) and start.comes_from(rule) { found.is_real(rule, value) }
  claim if result is some(found) { found.starts_from(start.situation) }
  claim audit.follows(old audit, rule, Audit<G, R>.check returned none)
  claim if result is none { grows_harmlessly(path, path.size, start, rule, value) }
  claim if result is none {
    seen.size == path.size and records(seen, path, start, rule, value)
  }

  var before = start
  for at, supply in path {
    invariant seen.size == at and records(seen, path, start, rule, value)
    invariant audit.follows(old audit, rule, Audit<G, R>.check returned none)
    invariant every later in at..path.size { before.situation.supply.is_less_than(path[later]) }
    invariant if start.comes_from(rule) { before.comes_from(rule) }
    invariant identical(before.situation.claimants, start.situation.claimants)
    invariant grows_harmlessly(path, at, start, rule, value)
    invariant tops_earlier_steps(before.shares, path, at, start, rule, value)

    after = @run_trial(edit audit, :enlarge(supply), start, rule) else {
      seen.push(none)
      continue
    }

    found = judge(:enlarge(supply), before, after, value, @allowances)
    if found is not none { return found }
    prove nobody_loses(start.situation.claimants, before.shares, after.shares, value)
    prove tops_earlier_steps(after.shares, path, at, start, rule, value)
    seen.push(values_in(after, value))
    before = after
  }

  none
}

fn values_in<G: Goods, R>(outcome: Outcome<G, R>, value: Valuation<G, R>) -> List<Int> {
  claimants = outcome.situation.claimants
  List.filled_by(claimants.size, at => value(claimants[at], outcome.shares[at]))
}

// Returns the positions of a supply on the first path and a larger one on the second, if someone
// loses between them.
fn find_loss<G: Goods>(
  first: [G],
  first_values: PathValues,
  second: [G],
  second_values: PathValues,
) -> (Size, Size)? {
  claim if result is some((from, to)) {
    from < first.size and to < second.size and first[from].is_less_than(second[to])
  } else {
    every to, larger in second {
      every from, smaller in first {
        if smaller.is_less_than(larger)
            and second_values.get(to) is some(some(after))
            and first_values.get(from) is some(some(before)) {
          every at, value in before { at < after.size and after[at] >= value }
        }
      }
    }
  }

  for to, larger in second {
    after = second_values[to] else continue
    for from, smaller in first {
      before = first_values[from] else continue
      if any_falls(before, after) and smaller.can_grow_to(larger) { return (from, to) }
    }
  }

  none
}

fn any_falls(before: [Int], after: [Int]) -> Bool {
  claim result or every at, value in before { at < after.size and after[at] >= value }

  for at, value in before {
    if after[at] < value { return true }
  }

  false
}

// Returns the outcome of a change, which the caller has to judge, or none if it's skipped.
fn Search.run_trial<G: Goods, R: Request, E>(
  edit self,
  edit audit: Audit<G, R>,
  change: Change<G, R>,
  before: Outcome<G, R>,
  rule: Rule<G, R, E>,
) -> Outcome<G, R>? {
  claim if result is some(outcome) {
    judged_shares(change, before.situation, rule) is some(shares)
      and identical(shares, outcome.shares)
  } else {
    judged_shares(change, before.situation, rule) is none
  }

  after = audit.run(change.applied_to(before.situation), rule)
  if after is none { @skipped += 1 } else { @judged += 1 }
  after
}

// Repeats a trial that was judged, since keeping every outcome would take too much memory.
fn run_again<G: Goods, R: Request, E>(
  edit audit: Audit<G, R>,
  change: Change<G, R>,
  before: Outcome<G, R>,
  rule: Rule<G, R, E>,
) -> Outcome<G, R> {
  claim identical(audit.impossible, old audit.impossible)

  audit.run(change.applied_to(before.situation), rule)
    else panic("a pure rule gives the same shares every time")
}

// Every lie is tried with up to this many goods, which is enough for the days of a month. A bundle
// or a ranking has a lie for each pair of goods, and beyond this that takes too long.
const many_goods = 31

pub fn lies<G: Goods, R: Request>(at: Size, situation: Situation<G, R>) -> List<Change<G, R>> {
  false_requests(at, situation).filter_map(lie => if lie.is_valid() { :lie(at, lie) } else { none })
}

fn false_requests<G: Goods, R: Request>(at: Size, situation: Situation<G, R>) -> List<R> {
  var rivals = situation.claimants.map(claimant => claimant.request)
  truth = rivals.remove(at)
  wanted = situation.wanted_goods()
  unwanted = situation.supply.names().filter(good => not wanted.has(good))
  if wanted.size + unwanted.size > many_goods
      and truth.fewer_misstatements(rivals, wanted.keys() + unwanted) is some(fewer) {
    return fewer
  }

  // It can even pay to ask for a good that nobody wants.
  truth.misstatements(rivals) + unwanted.flat_map(good => truth.also_asking_for(good))
}

pub fn splits<G, R: Request>(at: Size, situation: Situation<G, R>) -> List<Change<G, R>> {
  situation.claimants[at].request.splits()
    .filter(((first, second)) => first.is_valid() and second.is_valid())
    .map(((first, second)) => :split(at, first, second))
}

// The last claimant never leaves, so a rule isn't asked to divide among nobody.
pub fn departures<G, R>(at: Size, situation: Situation<G, R>) -> List<Change<G, R>> {
  if situation.claimants.size > 1 { [:leave(at)] } else { [] }
}

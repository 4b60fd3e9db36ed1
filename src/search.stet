// Runs the trials of one property.

import ./change { Change }
import ./example { Allowances, Example, Valuation, difference, judge, positions_at_stake, size_for }
import ./goods { Goods }
import ./orders
import ./outcome { Audit, Claimant, Outcome, Rule, Situation }
import ./request { Request }
import ./scorecard { Property, breaks }
import ./survival { judged_shares, survives }
import ./tally { Pair, Tally }

// Counts a property's trials, over all the situations that it's tried on.
pub type Search {
  pub readonly property: Property,
  pub readonly allowances: Allowances,
  // Whether the trials go on after a break.
  pub readonly is_measuring: Bool,
  pub readonly judged: Int = 0,
  pub readonly skipped: Int = 0,
}

pub fn Search.new(
  property: Property,
  allowances: Allowances,
  is_measuring: Bool = false,
) -> Search {
  Search { property, allowances, is_measuring }
}

fn Search.can_stop<G: Goods, R: Owned>(self, tally: Tally<G, R>) -> Bool {
  tally.is_broken() and not @is_measuring
}

// Returns an example of the first trial on this situation that breaks the property, if any does.
pub fn Search.find<G: Goods, R: Request, E>(
  edit self,
  edit audit: Audit<G, R>,
  start: Outcome<G, R>,
  rule: Rule<G, R, E>,
  value: Valuation<G, R>,
  may_act: fn(Claimant<R>) -> Bool,
) -> Example<G, R>? {
  claim if result is none and start.situation.claimants.all(may_act) {
    survives(@property, start, rule, value, @allowances)
  }

  claim if result is some(found) { breaks(found, @property, @allowances) }
  claim if result is some(found) and start.comes_from(rule) { found.is_real(rule, value) }
  claim if result is some(found) { found.starts_from(start.situation) }
  claim audit.follows(old audit, rule, Audit<G, R>.check returned none)

  tally = @run(edit audit, start, rule, value, may_act)
  @first_example(tally, edit audit, start, rule, value)
}

// Tries changes to one situation. Unless it's measuring, it stops once one of them has broken the
// property. Only those for whom `may_act` is true will envy, lie, split or leave.
pub fn Search.run<G: Goods, R: Request, E>(
  edit self,
  edit audit: Audit<G, R>,
  start: Outcome<G, R>,
  rule: Rule<G, R, E>,
  value: Valuation<G, R>,
  may_act: fn(Claimant<R>) -> Bool,
) -> Tally<G, R> {
  claimants = start.situation.claimants
  actors = List.filled_by(claimants.size, at => at).filter(at => may_act(claimants[at]))
  var tally = Tally<G, R>.new(claimants.size, @property.allowance_in(@allowances))
  match @property {
    :no_envy => @compare_shares(edit tally, start, value, actors)
    :no_favoritism => @try_orders(edit tally, edit audit, start, rule, value)
    :no_gain_from_lying => @try_moves(edit tally, edit audit, start, rule, value, actors, lies)
    :no_gain_from_splitting =>
      @try_moves(edit tally, edit audit, start, rule, value, actors, splits)
    :no_loss_from_departure =>
      @try_moves(edit tally, edit audit, start, rule, value, actors, departures)
    :no_loss_from_more => @grow_supply(edit tally, edit audit, start, rule, value)
  }

  tally
}

// Returns an example of the tally's first break, if it has one.
pub fn Search.first_example<G: Goods, R: Request, E>(
  self,
  tally: Tally<G, R>,
  edit audit: Audit<G, R>,
  start: Outcome<G, R>,
  rule: Rule<G, R, E>,
  value: Valuation<G, R>,
) -> Example<G, R>? {
  pair = try tally.first_break
  if tally.example is some(at_hand) { return at_hand }

  (change, before, after) = replay(edit audit, pair, start, rule)
  found = judge(change, before, after, value, @allowances)
    else panic("the pair was beyond the allowance when it was first tried")
  found
}

// Each look that one claimant takes at another's share is a trial.
fn Search.compare_shares<G: Goods, R: Request>(
  edit self,
  edit tally: Tally<G, R>,
  start: Outcome<G, R>,
  value: Valuation<G, R>,
  actors: [Int],
) {
  for at in actors {
    for other in 0..start.shares.size {
      if other == at { continue }
      @judged += 1
      @weigh(edit tally, :compare(at, other), start, start, value)
      if @can_stop(tally) { return }
    }
  }
}

// Lets each claimant in turn make each of their moves, while the others stay as they are.
fn Search.try_moves<G: Goods, R: Request, E>(
  edit self,
  edit tally: Tally<G, R>,
  edit audit: Audit<G, R>,
  start: Outcome<G, R>,
  rule: Rule<G, R, E>,
  value: Valuation<G, R>,
  actors: [Int],
  moves_of: fn(Size, Situation<G, R>) -> List<Change<G, R>>,
) {
  for at in actors {
    for change in moves_of(at, start.situation) {
      after = @run_trial(edit audit, change, start, rule) else continue
      @weigh(edit tally, change, start, after, value)
      if @can_stop(tally) { return }
    }
  }
}

// Tallies what a change does to each claimant who has something at stake. It's inline, since a
// call would cost more than the rest of a trial of envy.
inline fn Search.weigh<G: Goods, R: Request>(
  self,
  edit tally: Tally<G, R>,
  change: Change<G, R>,
  start: Outcome<G, R>,
  after: Outcome<G, R>,
  value: Valuation<G, R>,
) {
  was_broken = tally.is_broken()
  (first, end) = positions_at_stake(change, start.shares.size)
  for at in first..end {
    size = size_for(at, change, start, after.shares, value)
    if size > tally.sizes[at] { tally.raise(at, size, :change(copy change)) }
  }

  if tally.is_broken() and not was_broken {
    tally.example = judge(change, start, after, value, @allowances)
  }
}

// What a claimant's share is worth in the order that has this number.
data Standing { order: Size, value: Int }

// Compares each claimant's worst order with their best. Two orders can both be within the allowance
// of the sample's, and still be too far from each other.
fn Search.try_orders<G: Goods, R: Request, E>(
  edit self,
  edit tally: Tally<G, R>,
  edit audit: Audit<G, R>,
  start: Outcome<G, R>,
  rule: Rule<G, R, E>,
  value: Valuation<G, R>,
) {
  claimants = start.situation.claimants
  var worst = values_in(start, value).map(own => Standing { order: 0, value: own })
  var best = copy worst
  for order in 1..orders.count(claimants.size) {
    positions = orders.positions(claimants.size, order)
    outcome = @run_trial(edit audit, :reorder(positions), start, rule) else continue
    for at, claimant in claimants {
      standing = Standing { order, value: value(claimant, outcome.shares[positions[at]]) }
      if standing.value < worst[at].value { worst[at] = standing }
      if standing.value > best[at].value { best[at] = standing }
      gap = difference(best[at].value, worst[at].value)
      if gap > tally.sizes[at] {
        tally.raise(at, gap, :orders(best[at].order, worst[at].order))
      }
    }

    if @can_stop(tally) { return }
  }
}

// For each supply of a path, what each claimant's share is worth, or none if it was skipped.
type PathValues = List<List<Int>?>

// Looks for a loss between any two supplies that can be judged, first along each path, and then
// from one path to another. Each supply is one trial, however many others it's compared with.
fn Search.grow_supply<G: Goods, R: Request, E>(
  edit self,
  edit tally: Tally<G, R>,
  edit audit: Audit<G, R>,
  start: Outcome<G, R>,
  rule: Rule<G, R, E>,
  value: Valuation<G, R>,
) {
  paths = start.situation.supply.growth_paths(start.situation.wanted_goods())
  var values = List<PathValues>()
  for path in paths {
    values.push(@follow_path(edit tally, edit audit, start, rule, value, path))
    if @can_stop(tally) { return }
  }

  last = paths.size - 1
  for at in 0..last {
    cross_paths(edit tally, paths[at], values[at], paths[last], values[last])
    if @can_stop(tally) { return }
  }
}

// What a claimant's share is worth after this many steps of a path.
data Peak { steps: Size, value: Int }

// Compares what each claimant has at each supply with the most that they had before it. They can
// lose what an earlier step gave them without ever falling below where they started, and can lose
// it a little at a time. Returns the values at the supplies that were tried.
fn Search.follow_path<G: Goods, R: Request, E>(
  edit self,
  edit tally: Tally<G, R>,
  edit audit: Audit<G, R>,
  start: Outcome<G, R>,
  rule: Rule<G, R, E>,
  value: Valuation<G, R>,
  path: [G],
) -> PathValues {
  var before = start, seen = PathValues()
  var peaks = values_in(start, value).map(own => Peak { steps: 0, value: own })
  for step, supply in path {
    after = @run_trial(edit audit, :enlarge(supply), start, rule) else {
      seen.push(none)
      continue
    }

    was_broken = tally.is_broken()
    values = values_in(after, value)
    for at, own in values {
      loss = difference(peaks[at].value, own)
      if loss > tally.sizes[at] {
        tally.raise(at, loss, :supplies(supply_after(peaks[at].steps, start, path), supply))
      }

      if loss <= 0 { peaks[at] = Peak { steps: step + 1, value: own } }
    }

    if tally.is_broken() and not was_broken {
      tally.example = judge(:enlarge(supply), before, after, value, @allowances)
    }

    seen.push(values)
    if @can_stop(tally) { break }
    before = after
  }

  seen
}

fn supply_after<G: Goods, R>(steps: Size, start: Outcome<G, R>, path: [G]) -> G {
  if steps == 0 { start.situation.supply } else { path[steps - 1] }
}

fn values_in<G: Goods, R>(outcome: Outcome<G, R>, value: Valuation<G, R>) -> List<Int> {
  claimants = outcome.situation.claimants
  List.filled_by(claimants.size, at => value(claimants[at], outcome.shares[at]))
}

// Tallies the losses from each supply of the first path to each larger one of the second.
fn cross_paths<G: Goods, R: Request>(
  edit tally: Tally<G, R>,
  first: [G],
  first_values: PathValues,
  second: [G],
  second_values: PathValues,
) {
  for to, larger in second {
    after = second_values[to] else continue
    for from, smaller in first {
      before = first_values[from] else continue
      if not (any_falls(before, after) and smaller.can_grow_to(larger)) { continue }
      for at, own in before {
        loss = difference(own, after[at])
        if loss > tally.sizes[at] { tally.raise(at, loss, :supplies(smaller, larger)) }
      }
    }
  }
}

fn any_falls(before: [Int], after: [Int]) -> Bool {
  claim result or every at, value in before { at < after.size and after[at] >= value }

  for at, value in before {
    if after[at] < value { return true }
  }

  false
}

// Returns the outcome of a change, which the caller has to judge, or none if it's skipped.
fn Search.run_trial<G: Goods, R: Request, E>(
  edit self,
  edit audit: Audit<G, R>,
  change: Change<G, R>,
  before: Outcome<G, R>,
  rule: Rule<G, R, E>,
) -> Outcome<G, R>? {
  claim if result is some(outcome) {
    judged_shares(change, before.situation, rule) is some(shares)
      and identical(shares, outcome.shares)
  } else {
    judged_shares(change, before.situation, rule) is none
  }

  after = audit.run(change.applied_to(before.situation), rule)
  if after is none { @skipped += 1 } else { @judged += 1 }
  after
}

// Makes a pair's change and outcomes again, since keeping every outcome would take too much memory.
pub fn replay<G: Goods, R: Request, E>(
  edit audit: Audit<G, R>,
  pair: Pair<G, R>,
  start: Outcome<G, R>,
  rule: Rule<G, R, E>,
) -> (Change<G, R>, Outcome<G, R>, Outcome<G, R>) {
  count = start.shares.size
  (before, change): (Outcome<G, R>, Change<G, R>) = match pair {
    :change(change) => (start, change)
    :orders(from, to) => (
      run_again(edit audit, :reorder(orders.positions(count, from)), start, rule),
      :reorder(orders.between(count, from, to)),
    )
    :supplies(smaller, larger) =>
      (run_again(edit audit, :enlarge(smaller), start, rule), :enlarge(larger))
  }

  after = run_again(edit audit, change, before, rule)
  (change, before, after)
}

// Repeats a trial that was judged.
fn run_again<G: Goods, R: Request, E>(
  edit audit: Audit<G, R>,
  change: Change<G, R>,
  before: Outcome<G, R>,
  rule: Rule<G, R, E>,
) -> Outcome<G, R> {
  claim identical(audit.impossible, old audit.impossible)

  audit.run(change.applied_to(before.situation), rule)
    else panic("a pure rule gives the same shares every time")
}

// Every lie is tried with up to this many goods, which is enough for the days of a month. A bundle
// or a ranking has a lie for each pair of goods, and beyond this that takes too long.
const many_goods = 31

pub fn lies<G: Goods, R: Request>(at: Size, situation: Situation<G, R>) -> List<Change<G, R>> {
  false_requests(at, situation).filter_map(lie => if lie.is_valid() { :lie(at, lie) } else { none })
}

fn false_requests<G: Goods, R: Request>(at: Size, situation: Situation<G, R>) -> List<R> {
  var rivals = situation.claimants.map(claimant => claimant.request)
  truth = rivals.remove(at)
  wanted = situation.wanted_goods()
  unwanted = situation.supply.names().filter(good => not wanted.has(good))
  if wanted.size + unwanted.size > many_goods
      and truth.fewer_misstatements(rivals, wanted.keys() + unwanted) is some(fewer) {
    return fewer
  }

  // It can even pay to ask for a good that nobody wants.
  truth.misstatements(rivals) + unwanted.flat_map(good => truth.also_asking_for(good))
}

pub fn splits<G, R: Request>(at: Size, situation: Situation<G, R>) -> List<Change<G, R>> {
  situation.claimants[at].request.splits()
    .filter(((first, second)) => first.is_valid() and second.is_valid())
    .map(((first, second)) => :split(at, first, second))
}

// The last claimant never leaves, so a rule isn't asked to divide among nobody.
pub fn departures<G, R>(at: Size, situation: Situation<G, R>) -> List<Change<G, R>> {
  if situation.claimants.size > 1 { [:leave(at)] } else { [] }
}

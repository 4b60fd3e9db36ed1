// Runs the trials of one property. A function that only tallies is given the rule for its claims.

part search_orders, search_supplies, search_proof

import ./change { Change }
import ./example {
  Allowances, Example, Magnitude, Valuation, difference, judge, positions_at_stake, size_for,
}
import ./goods { Goods, added_supplies, holds_amounts, never_below, rises }
import ./moves { moves }
import ./orders
import ./outcome { Audit, Claimant, Outcome, Rule, Situation }
import ./request { Request }
import ./scorecard { Property, breaks, is_about }
import ./survival {
  all_occur, bound, bound_every_pair, envy_of, is_among, is_listed, is_pair_among, is_tried,
  judged_shares, size_by, size_in, survives, value_in_order, value_with_supply, withstands,
  withstands_one,
}
import ./tally { Pair, Tally, is_evidence }

// Runs a property's trials, and counts them.
pub type Search<G: Goods> {
  pub readonly property: Property,
  pub readonly allowances: Allowances,
  // Supplies to try as well as the usual ones.
  pub readonly extras: List<G>,
  // Whether the trials go on after a break.
  pub readonly is_measuring: Bool,
  pub readonly judged: Int = 0,
  pub readonly skipped: Int = 0,
}

pub fn Search.new(
  property: Property,
  allowances: Allowances,
  take extras: List<G>,
  is_measuring: Bool = false,
) -> Search<G> {
  Search { property, allowances, extras, is_measuring }
}

fn Search.can_stop<G: Goods, R: Owned>(self, tally: Tally<G, R>) -> Bool {
  tally.is_broken() and not @is_measuring
}

// Returns an example of the first trial on this situation that breaks the property, if any does.
pub fn Search.find<G: Goods, R: Request, E>(
  edit self,
  edit audit: Audit<G, R>,
  start: Outcome<G, R>,
  rule: Rule<G, R, E>,
  value: Valuation<G, R>,
  may_act: fn(Claimant<R>) -> Bool,
) -> Example<G, R>? {
  claim if result is none and start.situation.claimants.all(may_act) {
    survives(@property, @extras, start, rule, value, @allowances)
  }

  claim if result is some(found) { breaks(found, @property, @allowances) }
  claim if result is some(found) and start.comes_from(rule) { found.is_real(rule, value) }
  claim if result is some(found) { found.starts_from(start.situation) }
  claim audit.follows(old audit, rule, Audit<G, R>.check returned none)

  tally = @run(edit audit, start, rule, value, may_act)
  @first_example(tally, edit audit, start, rule, value)
}

// Tries changes to one situation. Unless it's measuring, it stops once one of them has broken the
// property. Only those for whom `may_act` is true will envy, lie, split or leave.
pub fn Search.run<G: Goods, R: Request, E>(
  edit self,
  edit audit: Audit<G, R>,
  start: Outcome<G, R>,
  rule: Rule<G, R, E>,
  value: Valuation<G, R>,
  may_act: fn(Claimant<R>) -> Bool,
) -> Tally<G, R> {
  claim result.is_real(@property, @extras, @allowances, start, rule, value)
  claim all_occur(result.sizes, @property, @extras, start, rule, value)
  claim if @is_measuring and start.situation.claimants.all(may_act) {
    bound_every_pair(result.sizes, @property, @extras, start, rule, value)
  }

  claim if start.situation.claimants.all(may_act) {
    result.is_broken() == not survives(@property, @extras, start, rule, value, @allowances)
  }

  claim if @property == :no_loss_from_more
      and survives(@property, @extras, start, rule, value, @allowances) {
    withstands(@extras, start, rule, value, @allowances)
  }

  claim @judged > old @judged or every size in result.sizes { size == 0 }
  claim audit.follows(old audit, rule, Audit<G, R>.check returned none)

  claimants = start.situation.claimants
  actors = List.filled_by(claimants.size, at => Size(at)).filter(at => may_act(claimants[at]))
  var tally = Tally<G, R>.new(claimants.size, @property.allowance_in(@allowances))
  match @property {
    :no_envy => @compare_shares(edit tally, start, rule, value, actors)
    :no_favoritism => @try_orders(edit tally, edit audit, start, rule, value)
    :no_gain_from_lying | :no_gain_from_splitting | :no_loss_from_departure =>
      @try_moves(edit tally, edit audit, start, rule, value, actors)
    :no_loss_from_more => @grow_supply(edit tally, edit audit, start, rule, value)
  }

  tally
}

// Returns an example of the tally's first break, if it has one.
pub fn Search.first_example<G: Goods, R: Request, E>(
  self,
  tally: Tally<G, R>,
  edit audit: Audit<G, R>,
  start: Outcome<G, R>,
  rule: Rule<G, R, E>,
  value: Valuation<G, R>,
) -> Example<G, R>? {
  spec is_real = tally.is_real(@property, @extras, @allowances, start, rule, value)

  claim (result is not none) == tally.is_broken()
  claim if is_real and result is some(found) {
    is_evidence(found, @property, @allowances, start, rule, value)
  }

  claim audit.follows(old audit, rule, Audit<G, R>.check returned none)

  pair = try tally.first_break
  if tally.example is some(at_hand) { return at_hand }

  (change, before, after) = replay(edit audit, pair, @property, @extras, start, rule)
  found = judge(change, before, after, value, @allowances)
    else panic("the pair was beyond the allowance when it was first tried")
  found
}

// Each look that one claimant takes at another's share is a trial.
fn Search.compare_shares<G: Goods, R: Request, E>(
  edit self,
  edit tally: Tally<G, R>,
  start: Outcome<G, R>,
  rule: Rule<G, R, E>,
  value: Valuation<G, R>,
  actors: [Size],
) {
  proved require @property == :no_envy, tally.sizes.size == start.shares.size
  proved require every at in actors { at < start.shares.size }

  claim tally.follows(old tally, @property, @extras, @allowances, start, rule, value)
    and @has_counted(old self, tally, old tally)
  claim if are_everyone(actors, start.shares.size) and not @can_stop(tally) {
    bound_every_pair(tally.sizes, @property, @extras, start, rule, value)
  }

  for done, at in actors {
    invariant every earlier in actors[..done] {
      bound_looks(tally.sizes, earlier, start.shares.size, start, value)
    }

    spec so_far = tally
    for other in 0..start.shares.size {
      invariant tally.follows(old tally, @property, @extras, @allowances, start, rule, value)
        and @has_counted(old self, tally, old tally)
      invariant tally.follows(so_far, @property, @extras, @allowances, start, rule, value)
        and bound_looks(tally.sizes, at, other, start, value)

      if other == at { continue }
      @judged += 1
      @weigh(edit tally, :compare(at, other), start, start, rule, value)
      if @can_stop(tally) { return }
    }
  }
}

// Lets each claimant in turn make each of their moves, while the others stay as they are.
fn Search.try_moves<G: Goods, R: Request, E>(
  edit self,
  edit tally: Tally<G, R>,
  edit audit: Audit<G, R>,
  start: Outcome<G, R>,
  rule: Rule<G, R, E>,
  value: Valuation<G, R>,
  actors: [Size],
) {
  proved require @property is not :no_envy | :no_favoritism | :no_loss_from_more
  proved require tally.sizes.size == start.shares.size
  proved require every at in actors { at < start.shares.size }

  claim tally.follows(old tally, @property, @extras, @allowances, start, rule, value)
    and @has_counted(old self, tally, old tally)
  claim if are_everyone(actors, start.shares.size) and not @can_stop(tally) {
    bound_every_pair(tally.sizes, @property, @extras, start, rule, value)
  }

  claim audit.follows(old audit, rule, Audit<G, R>.check returned none)

  for done, at in actors {
    invariant audit.follows(old audit, rule, Audit<G, R>.check returned none)
    invariant tally.follows(old tally, @property, @extras, @allowances, start, rule, value)
      and @has_counted(old self, tally, old tally)
    invariant every earlier in actors[..done] {
      bound_moves_of(tally.sizes, @property, earlier, start, rule, value)
    }

    spec so_far = tally
    offered = moves(@property, at, start.situation)
    prove every change in offered {
      is_tried(:change(change), @property, @extras, start.situation)
    }

    for tried, change in offered {
      invariant audit.follows(old audit, rule, Audit<G, R>.check returned none)
      invariant tally.follows(old tally, @property, @extras, @allowances, start, rule, value)
        and @has_counted(old self, tally, old tally)
      invariant tally.follows(so_far, @property, @extras, @allowances, start, rule, value)
        and bound_moves(tally.sizes, offered[..tried], start, rule, value)

      after = @run_trial(edit audit, change, start, rule) else continue
      @weigh(edit tally, change, start, after, rule, value)
      if @can_stop(tally) { return }
    }
  }

  proof moves_are_all_pairs(tally.sizes, @property, @extras, start, rule, value)
}

// Tallies what a change does to each claimant who has something at stake. It's inline, since a
// call would cost more than the rest of a trial of envy.
inline fn Search.weigh<G: Goods, R: Request, E>(
  self,
  edit tally: Tally<G, R>,
  change: Change<G, R>,
  start: Outcome<G, R>,
  after: Outcome<G, R>,
  rule: Rule<G, R, E>,
  value: Valuation<G, R>,
) {
  proved require tally.sizes.size == start.shares.size
  proved require is_tried(:change(change), @property, @extras, start.situation)

  spec is_outcome = if change is :compare(_, _) {
    identical(after, start)
  } else {
    after.comes_from(rule)
      and change.leads(start.situation, after.situation)
      and judged_shares(change, start.situation, rule) is some(shares)
      and identical(shares, after.shares)
  }

  claim if is_outcome {
    tally.follows(old tally, @property, @extras, @allowances, start, rule, value)
  }

  claim if is_outcome { bound(tally.sizes, :change(change), start, rule, value) }
  claim tally.sizes.size == start.shares.size

  was_broken = tally.is_broken()
  (first, end) = positions_at_stake(change, start.shares.size)
  for at in first..end {
    invariant if is_outcome {
      tally.follows(old tally, @property, @extras, @allowances, start, rule, value)
    }

    invariant if is_outcome {
      every done in first..at {
        size_by(change, done, start, rule, value) <= tally.sizes[done]
      }
    }

    size = size_for(at, change, start, after.shares, value)
    prove if is_outcome { size == size_by(change, at, start, rule, value) }
    if size > tally.sizes[at] { tally.raise(at, size, :change(copy change)) }
  }

  if tally.is_broken() and not was_broken {
    tally.example = judge(change, start, after, value, @allowances)
  }
}

fn values_in<G: Goods, R>(outcome: Outcome<G, R>, value: Valuation<G, R>) -> List<Int> {
  claimants = outcome.situation.claimants
  List.filled_by(claimants.size, at => value(claimants[at], outcome.shares[at]))
}

// Returns the outcome of a change, which the caller has to judge, or none if it's skipped.
fn Search.run_trial<G: Goods, R: Request, E>(
  edit self,
  edit audit: Audit<G, R>,
  change: Change<G, R>,
  before: Outcome<G, R>,
  rule: Rule<G, R, E>,
) -> Outcome<G, R>? {
  claim if result is some(outcome) {
    judged_shares(change, before.situation, rule) is some(shares)
      and identical(shares, outcome.shares)
  } else {
    judged_shares(change, before.situation, rule) is none
  }

  after = audit.run(change.applied_to(before.situation), rule)
  if after is none { @skipped += 1 } else { @judged += 1 }
  after
}

// Makes a pair's change and outcomes again, since keeping every outcome would take too much memory.
pub fn replay<G: Goods, R: Request, E>(
  edit audit: Audit<G, R>,
  pair: Pair<G, R>,
  property: Property,
  extras: [G],
  start: Outcome<G, R>,
  rule: Rule<G, R, E>,
) -> (Change<G, R>, Outcome<G, R>, Outcome<G, R>) {
  spec is_fair = is_tried(pair, property, extras, start.situation)

  claim if is_fair {
    is_about(result.0, property) and result.0.is_honest(result.1.situation)
  }

  claim if is_fair { result.0.leads(result.1.situation, result.2.situation) }
  claim if start.comes_from(rule) { result.1.comes_from(rule) and result.2.comes_from(rule) }
  claim match pair {
    :change(_) => identical(result.1.situation, start.situation)
    :orders(from, _) => Change<G, R>.reorder(orders.positions(start.shares.size, from))
      .leads(start.situation, result.1.situation)
    :supplies(_, _) => identical(result.1.situation.claimants, start.situation.claimants)
  }

  claim if is_fair {
    (result.0 is :reorder(_)) == (pair is :orders(_, _))
      and (result.0 is :enlarge(_)) == (pair is :supplies(_, _))
  }

  claim audit.follows(old audit, rule, Audit<G, R>.check returned none)

  count = start.shares.size
  (before, change): (Outcome<G, R>, Change<G, R>) = match pair {
    :change(change) => (start, change)
    :orders(from, to) => (
      run_again(edit audit, :reorder(orders.positions(count, from)), start, rule),
      :reorder(orders.between(count, from, to)),
    )
    :supplies(smaller, larger) =>
      (run_again(edit audit, :enlarge(smaller), start, rule), :enlarge(larger))
  }

  after = run_again(edit audit, change, before, rule)
  (change, before, after)
}

// Repeats a trial that was judged.
fn run_again<G: Goods, R: Request, E>(
  edit audit: Audit<G, R>,
  change: Change<G, R>,
  before: Outcome<G, R>,
  rule: Rule<G, R, E>,
) -> Outcome<G, R> {
  claim identical(audit.impossible, old audit.impossible)

  audit.run(change.applied_to(before.situation), rule)
    else panic("a pure rule gives the same shares every time")
}

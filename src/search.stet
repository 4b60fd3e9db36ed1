// Runs the trials of one property.

import ./change { Change }
import ./example { Allowances, Example, Valuation, judge }
import ./goods { Goods }
import ./outcome { Audit, Claimant, Outcome, Rule }
import ./request { Request }
import ./scorecard { Property }

// Counts a property's trials, over all the situations that it's tried on.
pub type Search {
  property: Property,
  allowances: Allowances,
  pub readonly judged: Int = 0,
  pub readonly skipped: Int = 0,
}

pub fn Search.new(property: Property, allowances: Allowances) -> Search {
  Search { property, allowances }
}

// Tries changes to one situation, until one of them breaks the property.
pub fn Search.find<G: Goods, R: Request, E>(
  edit self,
  edit audit: Audit<G, R>,
  start: Outcome<G, R>,
  rule: Rule<G, R, E>,
  value: Valuation<G, R>,
) -> Example<G, R>? {
  claimants = start.situation.claimants
  match @property {
    :no_envy => @compare_shares(start, value)
    :no_gain_from_lying => @try_moves(edit audit, start, rule, value, at => lies(at, claimants))
    :no_gain_from_splitting =>
      @try_moves(edit audit, start, rule, value, at => splits(at, claimants))
    :no_loss_from_departure =>
      @try_moves(edit audit, start, rule, value, at => departures(at, claimants))
    :no_loss_from_more => @grow_supply(edit audit, start, rule, value)
  }
}

// Each look that one claimant takes at another's share is a trial.
fn Search.compare_shares<G: Goods, R: Request>(
  edit self,
  start: Outcome<G, R>,
  value: Valuation<G, R>,
) -> Example<G, R>? {
  for at in 0..start.shares.size {
    for other in 0..start.shares.size {
      if other == at { continue }
      @judged += 1
      found = judge(:compare(at, other), start, start, value, @allowances)
      if found is not none { return found }
    }
  }

  none
}

// Lets each claimant in turn make each of their moves, while the others stay as they are.
fn Search.try_moves<G: Goods, R: Request, E>(
  edit self,
  edit audit: Audit<G, R>,
  start: Outcome<G, R>,
  rule: Rule<G, R, E>,
  value: Valuation<G, R>,
  moves_of: fn(Size) -> List<Change<G, R>>,
) -> Example<G, R>? {
  for at in 0..start.shares.size {
    for change in moves_of(at) {
      after = @run_trial(edit audit, change, start, rule) else continue
      found = judge(change, start, after, value, @allowances)
      if found is not none { return found }
    }
  }

  none
}

// Compares each supply with the one before it, since a claimant can lose what an earlier step gave
// them without ever falling below where they started.
fn Search.grow_supply<G: Goods, R: Request, E>(
  edit self,
  edit audit: Audit<G, R>,
  start: Outcome<G, R>,
  rule: Rule<G, R, E>,
  value: Valuation<G, R>,
) -> Example<G, R>? {
  for path in start.situation.supply.growth_paths() {
    var before = start
    for supply in path {
      after = @run_trial(edit audit, :enlarge(supply), before, rule) else continue
      found = judge(:enlarge(supply), before, after, value, @allowances)
      if found is not none { return found }
      before = after
    }
  }

  none
}

// Returns the outcome of a change, which the caller has to judge, or none if it's skipped.
fn Search.run_trial<G: Goods, R: Request, E>(
  edit self,
  edit audit: Audit<G, R>,
  change: Change<G, R>,
  before: Outcome<G, R>,
  rule: Rule<G, R, E>,
) -> Outcome<G, R>? {
  after = audit.run(change.applied_to(before.situation), rule)
  if after is none { @skipped += 1 } else { @judged += 1 }
  after
}

fn lies<G, R: Request>(at: Size, claimants: [Claimant<R>]) -> List<Change<G, R>> {
  var rivals = claimants.map(claimant => claimant.request)
  truth = rivals.remove(at)
  truth.misstatements(rivals).map(lie => :lie(at, lie))
}

fn splits<G, R: Request>(at: Size, claimants: [Claimant<R>]) -> List<Change<G, R>> {
  claimants[at].request.splits().map(((first, second)) => :split(at, first, second))
}

// The last claimant never leaves, so a rule isn't asked to divide among nobody.
fn departures<G, R>(at: Size, claimants: [Claimant<R>]) -> List<Change<G, R>> {
  if claimants.size > 1 { [:leave(at)] } else { [] }
}

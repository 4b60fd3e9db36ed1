// Runs the trials of one property.

import ./change { Change }
import ./example { Allowances, Example, Valuation, judge }
import ./goods { Goods }
import ./outcome { Audit, Outcome, Rule }
import ./request { Request }
import ./scorecard { Property }

// Counts a property's trials, over all the situations that it's tried on.
pub type Search {
  property: Property,
  allowances: Allowances,
  pub readonly judged: Int = 0,
  pub readonly skipped: Int = 0,
}

pub fn Search.new(property: Property, allowances: Allowances) -> Search {
  Search { property, allowances }
}

// Tries changes to one situation, until one of them breaks the property.
pub fn Search.find<G: Goods, R: Request, E>(
  edit self,
  edit audit: Audit<G, R>,
  start: Outcome<G, R>,
  rule: Rule<G, R, E>,
  value: Valuation<G, R>,
) -> Example<G, R>? {
  for at in 0..start.shares.size {
    for change in moves_of(at, @property, start) {
      found = if change is :compare(_, _) {
        @judged += 1
        judge(change, start, start, value, @allowances)
      } else {
        after = @run_trial(edit audit, change, start, rule) else continue
        judge(change, start, after, value, @allowances)
      }

      if found is not none { return found }
    }
  }

  none
}

// Returns the outcome of a change, which the caller has to judge, or none if it's skipped.
fn Search.run_trial<G: Goods, R: Request, E>(
  edit self,
  edit audit: Audit<G, R>,
  change: Change<G, R>,
  before: Outcome<G, R>,
  rule: Rule<G, R, E>,
) -> Outcome<G, R>? {
  after = audit.run(change.applied_to(before.situation), rule)
  if after is none { @skipped += 1 } else { @judged += 1 }
  after
}

// What one claimant could do that might break the property.
fn moves_of<G: Goods, R: Request>(
  at: Size,
  property: Property,
  start: Outcome<G, R>,
) -> List<Change<G, R>> {
  claimants = start.situation.claimants
  request = claimants[at].request
  others = List.filled_by(claimants.size, other => other).filter(other => other != at)
  match property {
    :no_envy => others.map(other => :compare(at, other))
    :no_gain_from_lying => {
      rivals = others.map(other => claimants[other].request)
      request.misstatements(rivals).map(lie => :lie(at, lie))
    }
    :no_gain_from_splitting => request.splits().map(((first, second)) => :split(at, first, second))
    :no_loss_from_departure => if others.is_empty() { [] } else { [:leave(at)] }
  }
}

// Decides whether two outcomes make a paradox. Only this module can make an Example.

import ./amounts { Amount }
import ./change { Change }
import ./goods { Goods }
import ./outcome { Claimant, Outcome }
import ./report
import ./request { Request }

// Says how much a claimant values a share. More is better, and a value may be negative.
pub type Valuation<G, R> = pure fn(Claimant<R>, G) -> Int

// The largest differences in a claimant's value that are excused.
pub data Allowances { tie_breaking: Amount = 0, envy: Amount = 0 }

// A share, and what it's truly worth to the claimant who holds it.
pub data Holding<G> { share: G, value: Int }

// A claimant who left has no holding afterward. One who split holds the shares of both twins.
pub data Effect<G> { name: Text, before: Holding<G>, after: Holding<G>? }

pub type Example<G: Goods, R> {
  pub readonly change: Change<G, R>,
  pub readonly before: Outcome<G, R>,
  pub readonly after: Outcome<G, R>,
  // There's one for each claimant of `before`, in the same order.
  pub readonly effects: List<Effect<G>>,
  // The position of the effect that breaks the property.
  pub readonly subject: Size,
}

Example<G: Goods, R: Request> is Shown {
  fn text(self) -> Text { report.example_text(self) }
}

// Returns an example if someone gains or loses by the change in a way that they shouldn't.
pub fn judge<G: Goods, R: Request>(
  change: Change<G, R>,
  before: Outcome<G, R>,
  after: Outcome<G, R>,
  value: Valuation<G, R>,
  allowances: Allowances,
) -> Example<G, R>? {
  (first, end) = positions_at_stake(change, before.shares.size)
  for at in first..end {
    if is_paradox(change, effect_on(at, change, before, after.shares, value), allowances) {
      effects = List.filled_by(
        before.shares.size,
        each => effect_on(each, change, before, after.shares, value),
      )
      return Example { change, before, after, effects, subject: at }
    }
  }

  none
}

// A lie or a split may help or hurt bystanders. It's only a paradox if it pays whoever tried it.
fn positions_at_stake<G, R>(change: Change<G, R>, count: Size) -> (Size, Size) {
  match change {
    :compare(at, _) | :split(at, _, _) | :lie(at, _) => (at, at + 1)
    :reorder(_) | :enlarge(_) | :leave(_) => (0, count)
  }
}

fn is_paradox<G, R>(change: Change<G, R>, effect: Effect<G>, allowances: Allowances) -> Bool {
  before = effect.before.value
  after = effect.after?.value else return false
  match change {
    :compare(_, _) => exceeds_by(after, before, allowances.envy)
    :reorder(_) => exceeds_by(max(before, after), min(before, after), allowances.tie_breaking)
    :enlarge(_) | :leave(_) => after < before
    :split(_, _, _) | :lie(_, _) => after > before
  }
}

// The difference is wide, since values may be at both ends of an Int's range.
pub fn exceeds_by(high: Int, low: Int, allowance: Amount) -> Bool { i128(high) - low > allowance }

// This isn't given the situation after the change, so it can't value a share by a false request.
fn effect_on<G: Goods, R: Request>(
  at: Size,
  change: Change<G, R>,
  before: Outcome<G, R>,
  shares_after: [G],
  value: Valuation<G, R>,
) -> Effect<G> {
  claimant = before.situation.claimants[at]
  Effect {
    name: claimant.name,
    before: Holding { share: before.shares[at], value: value(claimant, before.shares[at]) },
    after: change.share_after(at, shares_after)
      .map(share => Holding { share, value: value(claimant, share) }),
  }
}

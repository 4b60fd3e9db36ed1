// Decides whether two outcomes make a paradox. Only this module can make an Example.

import ./amounts { Amount }
import ./change { Change }
import ./goods { Goods }
import ./outcome { Claimant, Outcome, Rule, Situation }
import ./report
import ./request { Request }

// Says how much a claimant values a share. More is better, and a value may be negative.
pub type Valuation<G, R> = pure fn(Claimant<R>, G) -> Int

// The largest differences in a claimant's value that are excused.
pub data Allowances {
  tie_breaking: Amount = 0,
  envy: Amount = 0,
  lying: Amount = 0,
  splitting: Amount = 0,
  departure: Amount = 0,
  more_supply: Amount = 0,
}

// The size of a paradox, in a claimant's true value. It's wide, since values may be at both ends of
// an Int's range.
pub type Magnitude = i128 where it >= 0

// A share, and what it's truly worth to the claimant who holds it.
pub data Holding<G> { share: G, value: Int }

// A claimant who left has no holding afterward. One who split holds the shares of both twins.
pub data Effect<G> { name: Text, before: Holding<G>, after: Holding<G>? }

pub type Example<G: Goods, R> {
  pub readonly change: Change<G, R>,
  pub readonly before: Outcome<G, R>,
  pub readonly after: Outcome<G, R>,
  // There's one for each claimant of `before`, in the same order.
  pub readonly effects: List<Effect<G>>,
  // The position of the effect that breaks the property.
  pub readonly subject: Size,
}

Example<G: Goods, R: Request> is Shown {
  fn text(self) -> Text { report.example_text(self) }
}

// Whether the values that the example gives for its subject really amount to a paradox.
pub spec fn Example.shows_harm(self, allowances: Allowances) -> Bool {
  effect = @effects.get(@subject) else return false
  holding = effect.after else return false
  is_forbidden(@change, @subject, holding.value - effect.before.value, allowances)
}

// Whether the values that the example gives for its subject amount to a paradox of this size.
pub spec fn Example.has_size(self, size: Int) -> Bool {
  effect = @effects.get(@subject) else return false
  holding = effect.after else return false
  size > 0 and size_of_gain(@change, @subject, holding.value - effect.before.value) == size
}

// Whether the change mustn't bring this gain to the claimant at this position. A loss is negative.
spec fn is_forbidden<G, R>(
  change: Change<G, R>,
  at: Int,
  gain: Int,
  allowances: Allowances,
) -> Bool {
  match change {
    :compare(envious, _) => at == envious and gain > allowances.envy
    :reorder(_) => gain.abs() > allowances.tie_breaking
    :enlarge(_) => -gain > allowances.more_supply
    :leave(_) => -gain > allowances.departure
    :split(splitter, _, _) => at == splitter and gain > allowances.splitting
    :lie(liar, _) => at == liar and gain > allowances.lying
  }
}

// The size of the paradox, if the change brings this gain to the claimant at this position.
spec fn size_of_gain<G, R>(change: Change<G, R>, at: Int, gain: Int) -> Int {
  match change {
    :compare(actor, _) | :split(actor, _, _) | :lie(actor, _) => if at == actor { gain } else { 0 }
    :reorder(_) => gain.abs()
    :enlarge(_) | :leave(_) => -gain
  }
}

// The same, given the shares after the change.
pub spec fn size_of<G: Goods, R>(
  change: Change<G, R>,
  at: Int,
  before: Outcome<G, R>,
  shares: [G],
  value: Valuation<G, R>,
) -> Int {
  claimant = before.situation.claimants.get(at) else return 0
  if not (change.share_after(at, shares) returns _) { return 0 }
  share = change.share_after(at, shares) else return 0
  size_of_gain(change, at, value(claimant, share) - value(claimant, before.shares[at]))
}

// Whether, with these shares after the change, someone gains or loses more than is allowed. Every
// share is valued by the request from before the change, which is the true one.
spec fn is_paradox<G: Goods, R>(
  change: Change<G, R>,
  before: Outcome<G, R>,
  shares: [G],
  value: Valuation<G, R>,
  allowances: Allowances,
) -> Bool {
  (claimants, had) = (before.situation.claimants, before.shares)
  match change {
    :compare(at, envied) =>
      value(claimants[at], shares[envied]) > value(claimants[at], had[at]) + allowances.envy
    :lie(at, _) =>
      value(claimants[at], shares[at]) > value(claimants[at], had[at]) + allowances.lying
    // Whoever splits gets the shares of both twins.
    :split(at, _, _) => value(claimants[at], shares[at].plus(shares[at + 1]))
      > value(claimants[at], had[at]) + allowances.splitting
    :reorder(positions) => any at, claimant in claimants {
      (value(claimant, shares[positions[at]]) - value(claimant, had[at])).abs()
        > allowances.tie_breaking
    }
    :enlarge(_) => any at, claimant in claimants {
      value(claimant, shares[at]) < value(claimant, had[at]) - allowances.more_supply
    }
    :leave(leaver) => any at, claimant in claimants {
      at != leaver
        and value(claimant, shares[if at < leaver { at } else { at - 1 }])
          < value(claimant, had[at]) - allowances.departure
    }
  }
}

// Whether the example's change was really made, the rule gives its shares, and each effect is what
// the claimant gets by them, valued by the request that they made before the change.
pub spec fn Example.is_real<G: Goods, R: Request, E>(
  self,
  rule: Rule<G, R, E>,
  value: Valuation<G, R>,
) -> Bool {
  @change.leads(@before.situation, @after.situation)
    and @change.is_honest(@before.situation)
    and @before.comes_from(rule)
    and @after.comes_from(rule)
    and @is_valued_by(value)
}

// Whether the example starts from the sample, apart from the order or the supply that it's about.
pub spec fn Example.starts_from(self, sample: Situation<G, R>) -> Bool {
  start = @before.situation
  match @change {
    :reorder(_) => any positions: List<Size> {
      Change<G, R>.reorder(positions).leads(sample, start)
    }
    :enlarge(_) => identical(start.claimants, sample.claimants)
    :compare(_, _) | :leave(_) | :split(_, _, _) | :lie(_, _) => identical(start, sample)
  }
}

pub spec fn Example.is_valued_by(self, value: Valuation<G, R>) -> Bool {
  claimants = @before.situation.claimants
  @effects.size == claimants.size and every at, effect in @effects {
    effect.name == claimants[at].name
      and identical(effect.before.share, @before.shares[at])
      and effect.before.value == value(claimants[at], effect.before.share)
      and if effect.after is some(holding) {
        @change.hands_over(at, @after.shares, holding.share)
          and holding.value == value(claimants[at], holding.share)
      } else {
        @change is :leave(leaver) and leaver == at
      }
  }
}

// Returns an example if someone gains or loses by the change in a way that they shouldn't.
pub fn judge<G: Goods, R: Request>(
  change: Change<G, R>,
  before: Outcome<G, R>,
  after: Outcome<G, R>,
  value: Valuation<G, R>,
  allowances: Allowances,
) -> Example<G, R>? {
  require change.fits(before.shares.size, after.shares.size)

  // No paradox is missed, and nothing else is reported.
  claim (result is not none) == is_paradox(change, before, after.shares, value, allowances)

  // The example is of this very trial, and its subject's true values show the paradox.
  claim if result is some(found) {
    identical(found.change, change)
      and identical(found.before, before)
      and identical(found.after, after)
      and found.is_valued_by(value)
      and found.shows_harm(allowances)
  }

  (first, end) = positions_at_stake(change, before.shares.size)
  for at in first..end {
    if size_for(at, change, before, after.shares, value) > allowance_for(change, allowances) {
      return example_about(at, change, before, after, value)
    }
  }

  none
}

// Returns an example about this claimant, if the change is a paradox of just this size for them. An
// allowance may excuse it.
pub fn example_of_size<G: Goods, R: Request>(
  size: Magnitude,
  subject: Size,
  change: Change<G, R>,
  before: Outcome<G, R>,
  after: Outcome<G, R>,
  value: Valuation<G, R>,
) -> Example<G, R>? {
  require change.fits(before.shares.size, after.shares.size)

  claim if result is some(found) {
    identical(found.change, change)
      and identical(found.before, before)
      and identical(found.after, after)
      and found.subject == subject
      and found.has_size(size)
      and found.is_valued_by(value)
  }

  (first, end) = positions_at_stake(change, before.shares.size)
  if size == 0 or not first <= subject < end { return none }
  if size_for(subject, change, before, after.shares, value) != size { return none }
  example_about(subject, change, before, after, value)
}

fn example_about<G: Goods, R: Request>(
  subject: Size,
  change: Change<G, R>,
  before: Outcome<G, R>,
  after: Outcome<G, R>,
  value: Valuation<G, R>,
) -> Example<G, R> {
  effects =
    List.filled_by(before.shares.size, at => effect_on(at, change, before, after.shares, value))
  Example { change, before, after, effects, subject }
}

// A lie or a split may help or hurt bystanders. It's only a paradox if it pays whoever tried it.
pub fn positions_at_stake<G, R>(change: Change<G, R>, count: Size) -> (Size, Size) {
  match change {
    :compare(at, _) | :split(at, _, _) | :lie(at, _) => (at, at + 1)
    :reorder(_) | :enlarge(_) | :leave(_) => (0, count)
  }
}

fn allowance_for<G, R>(change: Change<G, R>, allowances: Allowances) -> Amount {
  match change {
    :compare(_, _) => allowances.envy
    :reorder(_) => allowances.tie_breaking
    :enlarge(_) => allowances.more_supply
    :leave(_) => allowances.departure
    :split(_, _, _) => allowances.splitting
    :lie(_, _) => allowances.lying
  }
}

// The size of the paradox for a claimant who has something at stake. It's 0 or less if there's
// none. This isn't given the situation after the change, so it can't value a share by a false
// request.
pub fn size_for<G: Goods, R: Request>(
  at: Size,
  change: Change<G, R>,
  before: Outcome<G, R>,
  shares_after: [G],
  value: Valuation<G, R>,
) -> i128 {
  claimant = before.situation.claimants[at]
  share = change.share_after(at, shares_after) else return 0
  gain = difference(value(claimant, share), value(claimant, before.shares[at]))
  match change {
    :compare(_, _) | :split(_, _, _) | :lie(_, _) => gain
    :reorder(_) => gain.abs()
    :enlarge(_) | :leave(_) => -gain
  }
}

// This is wide, since values may be at both ends of an Int's range.
pub fn difference(high: Int, low: Int) -> i128 { i128(high) - low }

// This isn't given the situation after the change either.
fn effect_on<G: Goods, R: Request>(
  at: Size,
  change: Change<G, R>,
  before: Outcome<G, R>,
  shares_after: [G],
  value: Valuation<G, R>,
) -> Effect<G> {
  claimant = before.situation.claimants[at]
  Effect {
    name: claimant.name,
    before: Holding { share: before.shares[at], value: value(claimant, before.shares[at]) },
    after: change.share_after(at, shares_after)
      .map(share => Holding { share, value: value(claimant, share) }),
  }
}

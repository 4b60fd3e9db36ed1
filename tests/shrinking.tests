import paradoxes { Claimant, Options, Property, Request, Situation, probe }
import ./helpers/options { only }
import ./helpers/rules {
  Budget, Refused, as_requested, budget, first_come, first_example, largest_remainders,
  more_is_better, up_to_request,
}

fn crowd(size: Size) -> Budget {
  claimants =
    List.filled_by(size, at => Claimant { name: "Team {at}", request: 1_000 + at * 7_919 % 5_003 })
  Situation { supply: size * 1_000, claimants }
}

test "a paradox in a crowd shrinks to two claimants and a few units" {
  options = only(each(Property.no_envy, :no_gain_from_lying, :no_gain_from_splitting))

  small =
    first_example(probe(largest_remainders, [crowd(400)], up_to_request, options)).before.situation
  expect small.claimants.size == 2 and small.supply <= 3
  expect small.claimants.all(claimant => claimant.request <= 5)
}

test "favoritism shrinks only as far as the allowance lets it" {
  options = only(:no_favoritism, allowance: 10)
  example = first_example(probe(first_come, [crowd(20)], more_is_better, options))
  expect example.before.situation.supply == 11 and example.before.shares == [11, 0]
}

test "the Alabama paradox shrinks to the three claimants that it needs" {
  states = budget(299, [5_082_871, 4_282_891, 3_077_871, 1_591_749, 1_262_505, 146_608])
  options = only(:no_loss_from_more)
  small =
    first_example(probe(largest_remainders, [states], more_is_better, options)).before.situation
  expect small.claimants.size == 3 and small.supply <= 5
  expect small.claimants.all(claimant => claimant.request <= 5)
}

test "an overdrawn allocation shrinks too" {
  found = probe(as_requested, [crowd(30)], more_is_better).impossible else panic("it's overdrawn")
  expect found.situation.supply == 1 and found.shares == [1, 1]
}

test "shrinking doesn't trade an overdraft for another flaw" {
  card = probe(_ => [5, 5, 5], [budget(9, [5, 5, 5])], more_is_better)
  expect card.impossible?.flaw == :overdrawn("")
}

test "a negative share and a missing share shrink too" {
  negative = probe(situation => situation.claimants.map(_ => -1), [crowd(9)], more_is_better)
  expect negative.impossible?.shares == [-1, -1]
  missing = probe(_ => [0], [crowd(9)], more_is_better).impossible else panic("shares are missing")
  expect missing.flaw == :wrong_count and missing.situation.claimants.size == 2
}

type Restless = up | down

Restless is Request {
  fn misstatements(self, _rivals: [Restless]) -> List<Restless> { [] }
  fn splits(self) -> List<(Restless, Restless)> { [] }
  fn simpler(self) -> List<Restless> {
    [if self == :up { :down } else { :up }]
  }
}

test "shrinking ends even if a request's simpler forms go round in a circle" {
  sample = Situation(1, [("Ann", Restless.up), ("Bo", Restless.up)])
  options = only(:no_envy, effort: 100)
  expect probe(_ => [1, 0], [sample], (_, share) => share, options).verdict(:no_envy) is :broken(_)
}

test "shrinking goes on past a situation that the rule refuses" {
  card = probe(
    situation => if situation.supply == 50 { fail Refused {} } else { first_come(situation) },
    [budget(100, [80, 80])],
    up_to_request,
    only(:no_envy),
  )

  expect first_example(card).before.situation == budget(1, [1, 1])
}

test "the allocations that go into shrinking an overdraft are counted" {
  options = Options { properties: [] }

  // The sample is checked, and so is the only smaller situation, in which both ask for 1.
  card = probe(as_requested, [budget(1, [2, 2])], more_is_better, options)
  expect card.impossible?.shares == [1, 1] and card.allocations == 2
}

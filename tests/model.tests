// Compares probes of erratic rules with plain definitions of the properties. The definitions find
// claimants by name, and share no code with the package.

import paradoxes { Allowances, Claimant, Options, Property, probe }
import random
import ./rules { Budget, budget }

type Small = Int where 0 <= it <= 12
type Requests = List<Small> where 1 <= it.size <= 4
type Slack = Int where 0 <= it <= 2

data World { seed: u16, supply: Small, requests: Requests, ties: Slack, envy: Slack }

fn World.sample(self) -> Budget { budget(@supply, @requests.map(request => Int(request))) }

fn World.options(self) -> Options {
  Options { allowances: Allowances { tie_breaking: @ties, envy: @envy }, shrink_effort: 300 }
}

// Usually hands out nothing, which is perfectly fair, but deals at random in a few situations. So a
// probe that leaves out a trial is likely to miss the only paradox.
fn World.rule(self, situation: Budget) -> List<Int> {
  var key = Int(@seed) * 1_000 + situation.supply
  for claimant in situation.claimants {
    key = key *% 1_000_003 +% (claimant.request * 256 + claimant.name[0])
  }

  var rng = random.new(key), shares = situation.claimants.map(_ => 0)
  if rng.below(1 + @seed % 16) == 0 {
    for _ in 0..situation.supply { shares[rng.below(shares.size)] += 1 }
  }

  shares
}

// Both too little and too much are bad, so a false request would give different values.
fn worth(claimant: Claimant<Int>, share: Int) -> Int { -(share - claimant.request).abs() }

// Includes the share of a twin.
fn World.share_of(self, name: Str, situation: Budget) -> Int {
  var total = 0
  for at, share in @rule(situation) {
    if situation.claimants[at].name.starts_with(name) { total += share }
  }

  total
}

fn World.gain(self, who: Claimant<Int>, before: Budget, after: Budget) -> Int {
  worth(who, @share_of(who.name, after)) - worth(who, @share_of(who.name, before))
}

// Whether going from one situation to the other breaks the property, for this claimant of the
// first.
fn World.breaks(
  self,
  property: Property,
  who: Claimant<Int>,
  before: Budget,
  after: Budget,
) -> Bool {
  gain = @gain(who, before, after)
  added = after.claimants.size - before.claimants.size
  nobody_is_new = after.claimants.all(claimant => before.claimants.has(claimant))
  others_are_as_before = without(who.name, before) == without(who.name, after)
  same_supply = after.supply == before.supply
  match property {
    :no_envy => {
      own = worth(who, @share_of(who.name, before))
      before == after and @rule(before).any(share => worth(who, share) > own + @envy)
    }
    :no_favoritism => same_supply and added == 0 and nobody_is_new and gain.abs() > @ties
    :no_gain_from_lying => added == 0 and others_are_as_before and gain > 0
    :no_gain_from_splitting =>
      added == 1 and others_are_as_before and asked(after) == asked(before) and gain > 0
    :no_loss_from_departure =>
      same_supply and added == -1 and nobody_is_new and after.claimants.has(who) and gain < 0
    :no_loss_from_more =>
      after.claimants == before.claimants and after.supply > before.supply and gain < 0
  }
}

fn without(name: Str, situation: Budget) -> Budget {
  Budget {
    ..situation,
    claimants: situation.claimants.filter(claimant => not claimant.name.starts_with(name)),
  }
}

fn asked(situation: Budget) -> Int { situation.claimants.sum(claimant => claimant.request) }

// Pairs of situations that README.md promises will be compared.
fn promised_pairs(property: Property, sample: Budget) -> List<(Budget, Budget)> {
  var pairs = List<(Budget, Budget)>()
  match property {
    :no_envy => pairs.push((sample, sample))
    :no_favoritism => {
      orders = permutations(sample.claimants).map(claimants => Budget { ..sample, claimants })
      for first in orders { pairs.append(orders.map(second => (first, second))) }
    }
    :no_gain_from_lying => for at, liar in sample.claimants {
      for lie in max(0, liar.request - 4)..=liar.request + 4 {
        var after = sample
        after.claimants[at].request = lie
        pairs.push((sample, after))
      }
    }
    :no_gain_from_splitting => for at, whole in sample.claimants {
      for part in 1..whole.request {
        var after = sample
        after.claimants[at].request -= part
        after.claimants.insert(at + 1, Claimant { name: "{whole.name}'s twin", request: part })
        pairs.push((sample, after))
      }
    }
    :no_loss_from_departure => if sample.claimants.size > 1 {
      pairs = sample.claimants.map(leaver => (sample, without(leaver.name, sample)))
    }
    :no_loss_from_more => for supply in sample.supply..sample.supply + 50 {
      pairs.push((Budget { ..sample, supply }, Budget { ..sample, supply: supply + 1 }))
    }
  }

  pairs
}

fn permutations(claimants: [Claimant<Int>]) -> List<List<Claimant<Int>>> {
  var orders: List<List<Claimant<Int>>> = [[]]
  for claimant in claimants {
    orders = orders.flat_map(
      order => List.filled_by(order.size + 1, at => order[..at] + [claimant] + order[at..])
    )
  }

  orders
}

fn expect_agreement(world: World) {
  card = probe(situation => world.rule(situation), [world.sample()], worth, world.options())
  expect card.impossible is none and card.findings.map(finding => finding.property) == Property.all
  for finding in card.findings {
    if finding.verdict is :broken(example) {
      (before, after) = (example.before.situation, example.after.situation)
      expect example.before.shares == world.rule(before)
        and example.after.shares == world.rule(after)
      expect world.breaks(finding.property, before.claimants[example.subject], before, after)
      for at, who in before.claimants {
        effect = example.effects[at]
        expect effect.name == who.name and effect.before.share == world.share_of(who.name, before)
        expect effect.before.value == worth(who, effect.before.share)
        expect (effect.after is none) == after.claimants.all(claimant => claimant.name != who.name)
        holding = effect.after else continue
        expect holding.value == worth(who, holding.share)
        expect finding.property == :no_envy or holding.share == world.share_of(who.name, after)
      }
    } else {
      for (before, after) in promised_pairs(finding.property, world.sample()) {
        expect not before.claimants.any(who => world.breaks(finding.property, who, before, after))
      }
    }
  }
}

test "every example is real, and a property that survives had no paradox nearby" (world: World) {
  expect_agreement(world)
}

// Generated worlds lean toward zeros, where little can happen.
test "the same holds in busy worlds" {
  for seed in 0..150 {
    var rng = random.new(seed)
    requests: List<Small> = List.filled_by(rng.between(2, 4), _ => rng.between(1, 6))
    expect_agreement(World {
      seed: u16(seed),
      supply: rng.between(1, 12),
      requests,
      ties: rng.below(3),
      envy: rng.below(3),
    })
  }
}

test "an overdraft in any kind of trial fails the scorecard, and isn't judged" {
  sample = budget(9, [3, 3, 3])
  options = Options { properties: [each(Property.all.filter(property => property != :no_envy))] }
  card = probe(
    situation => situation.claimants.map(_ => if situation == sample { 3 } else { 1_000 }),
    [sample],
    worth,
    options,
  )

  expect card.impossible?.flaw == :overdrawn("") and not card.passed()
  expect card.findings[0].verdict is :untested and card.findings[0].skipped == card.allocations - 1
}

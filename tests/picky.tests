// Requests of the user's own whose limits follow no principle, so that shrinking can't meet them by
// luck.

import paradoxes { Bundle, Change, Claimant, Options, Request, Scorecard, Situation, probe }
import random
import ./helpers/quotas { Quotas, amount_used, days, in_proportion, up_to_equal_parts }
import ./helpers/rules { equal_parts }

// It varies as its bundle does, but its seed makes one bundle in three invalid, and withholds one
// lie or split in three. Which lies those are depends on the rivals too.
data Picky { wants: Bundle, seed: Int }

// Some are all printed alike, so that can't be what tells them apart.
Picky is Shown {
  fn text(self) -> Text {
    if @seed % 4 == 0 { "a bid" } else { @wants.text() }
  }
}

Picky is Request {
  fn misstatements(self, rivals: [Picky]) -> List<Picky> {
    @asking_for_each(@wants.misstatements(rivals.map(rival => rival.wants)))
      .filter(lie => not rules_out(@seed, "{@wants} to {lie.wants} against {rivals}"))
  }

  fn splits(self) -> List<(Picky, Picky)> {
    @wants.splits()
      .filter(parts => not rules_out(@seed, "{parts}"))
      .map(((kept, moved)) => (@asking_for(kept), @asking_for(moved)))
  }

  fn simpler(self) -> List<Picky> { @asking_for_each(@wants.simpler()) }
  fn is_valid(self) -> Bool { @wants.is_valid() and not rules_out(@seed, "{@wants}") }
  fn named_goods(self) -> List<Text> { @wants.named_goods() }

  fn also_asking_for(self, good: Str) -> List<Picky> {
    @asking_for_each(@wants.also_asking_for(good))
      .filter(lie => not rules_out(@seed, "{@wants} to {lie.wants}"))
  }

  fn without_goods(self, goods: Set<Text>) -> Picky { @asking_for(@wants.without_goods(goods)) }
}

fn Picky.asking_for(self, wants: Bundle) -> Picky { Picky { wants, seed: @seed } }

fn Picky.asking_for_each(self, bundles: [Bundle]) -> List<Picky> {
  bundles.map(wants => @asking_for(wants))
}

fn rules_out(seed: Int, what: Str) -> Bool {
  var key = seed
  for byte in what.bytes { key = key *% 1_000_003 +% byte }
  var rng = random.new(key)
  rng.below(3) == 0
}

type Week = Situation<Bundle, Picky>

// Has up to 6 goods and 3 claimants.
fn random_week(edit rng: random.Rng) -> Week {
  goods = days(rng.between(2, 6))
  claimants = List.filled_by(rng.between(2, 3), at => {
    var request = Picky { wants: random_bundle(edit rng, goods), seed: rng.below(1_000) }
    while not request.is_valid() { request.seed += 1 }
    Claimant { name: "Team {at}", request }
  })

  Situation { supply: random_bundle(edit rng, goods), claimants }
}

fn random_bundle(edit rng: random.Rng, goods: [Text]) -> Bundle {
  Bundle { amounts: Map.of(goods.filter(_ => rng.below(5) > 0), good => (good, rng.below(9))) }
}

type Policy = equal_parts | proportion | overdraft

fn plain_claimant(who: Claimant<Picky>) -> Claimant<Bundle> {
  require who.request.is_valid()

  Claimant { name: who.name, request: who.request.wants }
}

// The rule and the valuation both panic on a request that isn't valid.
fn probe_week(seed: Int) -> Scorecard<Bundle, Picky> {
  var rng = random.new(seed)
  (sample, policy) = (random_week(edit rng), Policy.all[rng.below(3)])
  probe(
    week => {
      quotas = Quotas { supply: week.supply, claimants: week.claimants.map(plain_claimant) }
      match policy {
        :equal_parts => up_to_equal_parts(quotas)
        :proportion => in_proportion(quotas)
        :overdraft => quotas.claimants.map(who => who.request)
      }
    },
    [sample],
    (who, share) => amount_used(plain_claimant(who), share),
    Options { shrink_effort: 1_000, measure: rng.below(2) == 0 },
  )
}

// Whether the claimant could really make the change, if it's a lie or a split.
fn is_offered(change: Change<Bundle, Picky>, week: Week) -> Bool {
  requests = week.claimants.map(who => who.request)
  match change {
    :split(at, first, second) => requests[at].splits().has((first, second))
    :lie(at, lie) => requests[at].misstatements(requests[..at] + requests[at + 1..]).has(lie)
      or week.supply.amounts.keys().any(good => {
        requests.all(request => not request.wants.amounts.has(good))
          and requests[at].also_asking_for(good).has(lie)
      })
    else => true
  }
}

fn expect_within_limits(seed: Int) {
  for finding in probe_week(seed).findings {
    if finding.verdict is :broken(example) {
      expect is_offered(example.change, example.before.situation)
    }
  }
}

test "whatever the limits, every request is valid, and every example could be made" (seed: u32) {
  expect_within_limits(seed)
}

test "the same holds in many weeks" { expect_within_limits(each(0..60)) }

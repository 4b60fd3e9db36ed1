// Requests of the user's own whose limits follow no principle, so that shrinking can't meet them by
// luck.

import paradoxes { Bundle, Claimant, Options, Request, Scorecard, Situation, probe }
import random
import ./days { Quotas, amount_used, days, in_proportion, up_to_equal_parts }

// It varies as its bundle does, but its seed rules out one bundle in three.
data Picky { wants: Bundle, seed: Int }

Picky is Shown {
  fn text(self) -> Text { @wants.text() }
}

Picky is Request {
  fn misstatements(self, rivals: [Picky]) -> List<Picky> {
    @asking_for_each(@wants.misstatements(rivals.map(rival => rival.wants)))
  }

  fn splits(self) -> List<(Picky, Picky)> {
    @wants.splits().map(((kept, moved)) => (@asking_for(kept), @asking_for(moved)))
  }

  fn simpler(self) -> List<Picky> { @asking_for_each(@wants.simpler()) }
  fn is_valid(self) -> Bool { @wants.is_valid() and not rules_out(@seed, "{self}") }
  fn named_goods(self) -> List<Text> { @wants.named_goods() }

  fn also_asking_for(self, good: Str) -> List<Picky> {
    @asking_for_each(@wants.also_asking_for(good))
  }

  fn without_goods(self, goods: Set<Text>) -> Picky { @asking_for(@wants.without_goods(goods)) }
}

fn Picky.asking_for(self, wants: Bundle) -> Picky { Picky { wants, seed: @seed } }

fn Picky.asking_for_each(self, bundles: [Bundle]) -> List<Picky> {
  bundles.map(wants => @asking_for(wants))
}

fn rules_out(seed: Int, what: Str) -> Bool {
  var key = seed
  for byte in what.bytes { key = key *% 1_000_003 +% byte }
  var rng = random.new(key)
  rng.below(3) == 0
}

type Week = Situation<Bundle, Picky>

// Has up to 6 goods and 3 claimants.
fn random_week(edit rng: random.Rng) -> Week {
  goods = days(rng.between(2, 6))
  claimants = List.filled_by(rng.between(2, 3), at => {
    var request = Picky { wants: random_bundle(edit rng, goods), seed: rng.below(1_000) }
    while not request.is_valid() { request.seed += 1 }
    Claimant { name: "Team {at}", request }
  })

  Situation { supply: random_bundle(edit rng, goods), claimants }
}

fn random_bundle(edit rng: random.Rng, goods: [Text]) -> Bundle {
  Bundle { amounts: Map.of(goods.filter(_ => rng.below(5) > 0), good => (good, rng.below(9))) }
}

type Policy = equal_parts | proportion | overdraft

fn plain_claimant(who: Claimant<Picky>) -> Claimant<Bundle> {
  require who.request.is_valid()

  Claimant { name: who.name, request: who.request.wants }
}

// The rule and the valuation both panic on a request that isn't valid.
fn probe_week(seed: Int) -> Scorecard<Bundle, Picky> {
  var rng = random.new(seed)
  (sample, policy) = (random_week(edit rng), Policy.all[rng.below(3)])
  probe(
    week => {
      quotas = Quotas { supply: week.supply, claimants: week.claimants.map(plain_claimant) }
      match policy {
        :equal_parts => up_to_equal_parts(quotas)
        :proportion => in_proportion(quotas)
        :overdraft => quotas.claimants.map(who => who.request)
      }
    },
    [sample],
    (who, share) => amount_used(plain_claimant(who), share),
    Options { shrink_effort: 1_000, measure: rng.below(2) == 0 },
  )
}

test "whatever the limits, the rule and the valuation only get valid requests" (seed: u32) {
  _ = probe_week(seed)
}

test "the same holds in many weeks" { _ = probe_week(each(0..60)) }

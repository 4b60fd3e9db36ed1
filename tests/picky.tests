// Requests of the user's own whose limits follow no principle, so that shrinking can't meet them by
// luck.

import paradoxes { Bundle, Change, Claimant, Options, Request, Scorecard, Situation, probe }
import random
import ./helpers/bid { Bid, Terms, bid_used, quotas_of }
import ./helpers/quotas { days, in_proportion, up_to_equal_parts }

// The seed makes one bundle in three invalid, and withholds one lie or split in three. Which lies
// those are depends on the rivals too.
data Whims { seed: Int }

type Picky = Bid<Whims>

Whims is Terms {
  fn allows(self, wants: Bundle) -> Bool { not rules_out(@seed, "{wants}") }

  fn lies(self, wants: Bundle, rivals: [Picky]) -> List<Bundle> {
    wants.misstatements(rivals.map(rival => rival.wants))
      .filter(lie => not rules_out(@seed, "{wants} to {lie} against {rivals}"))
  }

  fn lies_about(self, wants: Bundle, good: Str) -> List<Bundle> {
    wants.also_asking_for(good).filter(lie => not rules_out(@seed, "{wants} to {lie}"))
  }

  fn parts(self, wants: Bundle) -> List<(Bundle, Bundle)> {
    wants.splits().filter(parts => not rules_out(@seed, "{parts}"))
  }

  // Some are all printed alike, so that can't be what tells them apart.
  fn wording(self, wants: Bundle) -> Text {
    if @seed % 4 == 0 { "a bid" } else { wants.text() }
  }
}

fn rules_out(seed: Int, what: Str) -> Bool {
  var key = seed
  for byte in what.bytes { key = key *% 1_000_003 +% byte }
  var rng = random.new(key)
  rng.below(3) == 0
}

type Week = Situation<Bundle, Picky>

// Has up to 6 goods and 3 claimants.
fn random_week(edit rng: random.Rng) -> Week {
  goods = days(rng.between(2, 6))
  claimants = List.filled_by(rng.between(2, 3), at => {
    wants = random_bundle(edit rng, goods)
    var request = Bid { wants, terms: Whims { seed: rng.below(1_000) } }
    while not request.is_valid() { request.terms.seed += 1 }
    Claimant { name: "Team {at}", request }
  })

  Situation { supply: random_bundle(edit rng, goods), claimants }
}

fn random_bundle(edit rng: random.Rng, goods: [Text]) -> Bundle {
  Bundle { amounts: Map.of(goods.filter(_ => rng.below(5) > 0), good => (good, rng.below(9))) }
}

type Policy = equal_parts | proportion | overdraft

fn valid_bid_used(who: Claimant<Picky>, share: Bundle) -> Int {
  require who.request.is_valid()

  bid_used(who, share)
}

// The rule and the valuation both panic on a request that isn't valid.
fn probe_week(seed: Int) -> Scorecard<Bundle, Picky> {
  var rng = random.new(seed)
  (sample, policy) = (random_week(edit rng), Policy.all[rng.below(3)])
  probe(
    week => {
      if not week.claimants.all(who => who.request.is_valid()) { panic("a request isn't valid") }
      quotas = quotas_of(week)
      match policy {
        :equal_parts => up_to_equal_parts(quotas)
        :proportion => in_proportion(quotas)
        :overdraft => quotas.claimants.map(who => who.request)
      }
    },
    [sample],
    valid_bid_used,
    Options { shrink_effort: 1_000, measure: rng.below(2) == 0 },
  )
}

// Whether the claimant could really make the change, if it's a lie or a split.
fn is_offered(change: Change<Bundle, Picky>, week: Week) -> Bool {
  requests = week.claimants.map(who => who.request)
  match change {
    :split(at, first, second) => requests[at].splits().has((first, second))
    :lie(at, lie) => requests[at].misstatements(requests[..at] + requests[at + 1..]).has(lie)
      or week.supply.amounts.keys().any(good => {
        requests.all(request => not request.wants.amounts.has(good))
          and requests[at].also_asking_for(good).has(lie)
      })
    else => true
  }
}

fn expect_within_limits(seed: Int) {
  for finding in probe_week(seed).findings {
    if finding.verdict is :broken(example) {
      expect is_offered(example.change, example.before.situation)
    }
  }
}

test "whatever the limits, every request is valid, and every example could be made" (seed: u32) {
  expect_within_limits(seed)
}

test "the same holds in many weeks" { expect_within_limits(each(0..60)) }

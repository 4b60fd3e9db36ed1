// A valuation may look needs up by name. Shrinking can't change those, so it mustn't pass off
// another request as the truth.

import paradoxes { Bundle, Claimant, Options, Ranking, Request, Situation, probe }
import ./helpers/conversions { Goods, Numbered }
import ./helpers/erratic { World }
import ./helpers/options { only }
import ./helpers/plain { range }
import ./helpers/rules {
  Budget, budget, first_come, first_example, in_cents, more_is_better, up_to_request,
}
import ./helpers/worlds {
  bundles, divide, one_good, plain_claimant, rankings, scene_of, situation_of,
}

// Grants each request, up to an equal part. Its one fault is that it cuts 40 to 45 down to 30.
fn with_a_dip(situation: Budget) -> List<Int> {
  part = situation.supply / situation.claimants.size
  situation.claimants.map(who => min(part, if 40 <= who.request <= 45 { 30 } else { who.request }))
}

fn needs_by_name(claimant: Claimant<Int>, share: Int) -> Int {
  min(share, if claimant.name == "Ann" { 42 } else { 35 })
}

test "someone who envies or lies isn't made to ask for less than they need" {
  options = only(each(:no_envy, :no_gain_from_lying))
  example = first_example(probe(with_a_dip, [budget(100, [42, 35])], needs_by_name, options))
  expect example.before.situation.claimants[example.subject].request == 42

  // The rest of the example is still made small.
  expect example.before.situation.supply == 62
  expect example.before.situation.claimants[1].request <= 31
}

test "nor is someone whose needs could be anything, since more is always better" {
  options = only(:no_envy)
  example = first_example(probe(first_come, [budget(100, [80, 80])], more_is_better, options))
  expect example.before.situation == budget(1, [1, 80])
}

fn teams() -> Budget { Situation(70, [("Search", 20), ("Mail", 30), ("Wiki", 60)]) }

test "a team whose need is looked up keeps its request, though the others are valued by theirs" {
  known = teams().claimants[each(0..3)]
  example = first_example(
    probe(
      in_cents,
      [teams()],
      (team, share) => up_to_request(if team.name == known.name { known } else { team }, share),
      only(each(:no_envy, :no_gain_from_lying)),
    )
  )

  subject = example.before.situation.claimants[example.subject]
  expect subject.name != known.name or subject == known
}

test "if no need is looked up, their examples are as small as can be" {
  options = only(each(:no_envy, :no_gain_from_lying))
  small = first_example(probe(in_cents, [teams()], up_to_request, options)).before.situation
  expect small.claimants.size == 2 and small.supply == 1
}

test "if needs are looked up by name, whoever envies or lies starts from the truth" (seed: u32) {
  expect_true_starts(seed, _ => true)
}

test "that holds whichever others are valued by their requests" (seed: u32, is_known: [Bool; 8]) {
  expect_true_starts(seed, at => is_known[at])
}

test "it holds in many worlds where just one is valued by their request" {
  (seed, other) = (each(0..60), each(0..2))
  expect_true_starts(seed, at => at != other)
}

// `is_known` says whether the needs of the claimant at a position are looked up by name.
fn expect_true_starts(seed: Int, is_known: fn(Int) -> Bool) {
  expect_true_start<Int, Int>(one_good(seed), is_known)
  expect_true_start<Bundle, Bundle>(bundles(seed), is_known)
  expect_true_start<Bundle, Ranking>(rankings(seed), is_known)
}

fn expect_true_start<G: Goods + Numbered, R: Request + Numbered>(
  world: World,
  is_known: fn(Int) -> Bool,
) {
  claimants = world.samples[0].claimants
  known = range(0, claimants.size).filter(is_known).map(at => claimants[at])
  truths = Map.of(known, who => (who.name, who))
  card = probe(
    situation => divide<G>(world, scene_of(situation)),
    [situation_of<G, R>(world, world.samples[0])],
    (who, share) => {
      if claimants.all(each => each.name != who.name) { panic("a stranger") }
      world.worth(truths.get(who.name) else plain_claimant(who), share.numbers())
    },
    Options { properties: [:no_envy, :no_gain_from_lying], shrink_effort: 300 },
  )

  for finding in card.findings {
    :broken(example) = finding.verdict else continue
    who = plain_claimant(example.before.situation.claimants[example.subject])
    if truths.get(who.name) is some(truth) { expect who == truth }
  }
}

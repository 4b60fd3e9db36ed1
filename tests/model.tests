// Holds the verdicts and the trials of erratic rules against plain definitions of the properties.

import paradoxes { Bundle, Options, Property, Ranking, Request, Scorecard }
import ./helpers/conversions { Goods, Numbered }
import ./helpers/erratic { Scene, World }
import ./helpers/plain { range }
import ./helpers/plain_properties {
  is_reordering, judged_count, largest_sizes, promised_trials, shuffles, trials_by_sample,
}
import ./helpers/witness { Onlooker, Witness, trial_count, witnessed_probe }
import ./helpers/worlds { bundles, one_good, probe_world, rankings }

with Witness = Onlooker {}

test "a probe reports just what its trials met, and every example is real" (seed: u32) {
  set_time_limit(120s)
  expect_agreement<Int, Int>(one_good(seed))
  expect_agreement<Bundle, Bundle>(bundles(seed))
  expect_agreement<Bundle, Ranking>(rankings(seed))
}

// A quick run tries only a few generated seeds, so these are always tried.
test "the same holds in many worlds of one good" {
  expect_agreement<Int, Int>(one_good(each(0..150)))
}

test "the same holds in many worlds of bundles" {
  expect_agreement<Bundle, Bundle>(bundles(each(0..50)))
}

test "the same holds in a world with a good that no bundle asks for" {
  expect_agreement<Bundle, Bundle>(bundles(2_791_995_641))
}

test "the same holds in many worlds of rankings" {
  expect_agreement<Bundle, Ranking>(rankings(each(0..50)))
}

test "those worlds break each property, and let it survive with trials skipped" {
  expect_variety<Int, Int>(range(0, 150).map(one_good))
  expect_variety<Bundle, Bundle>(range(0, 50).map(bundles))
  expect_variety<Bundle, Ranking>(range(0, 50).map(rankings))
}

fn expect_variety<G: Goods + Numbered, R: Request + Numbered>(worlds: [World]) {
  expect worlds.any(world => world.samples.any(sample => sample.claimants.size > 6))
  findings = worlds.flat_map(world => {
    options = Options { allowances: world.allowances, shrink_effort: 0 }
    probe_world<G, R>(world, options, _ => {}).findings
  })

  for property in Property.all {
    its = findings.filter(finding => finding.property == property)
    expect its.any(finding => finding.verdict is :broken(_))
    expect its.any(
      finding => finding.verdict is :survived(_) and (finding.skipped > 0 or property == :no_envy)
    )
  }
}

fn expect_agreement<G: Goods + Numbered, R: Request + Numbered>(world: World) {
  var options = Options { allowances: world.allowances, shrink_effort: 0 }
  (whole, _) = witnessed_probe<G, R>(world, options)
  expect whole.findings.map(finding => finding.property) == Property.all

  for at, property in Property.all {
    options.properties = [property]
    options.shrink_effort = 0
    (card, asked) = witnessed_probe<G, R>(world, options)
    expect asked[..world.samples.size] == world.samples
    expect_trials(world, card, asked[world.samples.size..])

    // Neither the other properties nor shrinking make a difference to the trials.
    options.shrink_effort = 300
    (shrunk, _) = witnessed_probe<G, R>(world, options)
    for finding in [whole.findings[at], shrunk.findings[0]] {
      expect finding.skipped == card.findings[0].skipped
      expect trial_count(finding.verdict) == trial_count(card.findings[0].verdict)
    }
  }
}

// Given all that the rule was asked after the samples, checks the verdict on one property.
fn expect_trials<G: Goods, R>(world: World, card: Scorecard<G, R>, asked: [Scene]) {
  finding = card.findings[0]
  property = finding.property
  expect finding.skipped == asked.count(scene => world.outcome(scene) is none)
  reported = trial_count(finding.verdict) else return

  var judged = 0
  for at, trials in trials_by_sample(world, property, asked) {
    sample = world.samples[at]
    if world.outcome(sample) is none { continue }

    expect Set.of(trials).size == trials.size and not trials.has(sample)
    expect Set.of(trials).has_all(Set.of(promised_trials(world, property, sample)))
    expect shuffles(property, sample) == 0 or trials.all(trial => is_reordering(sample, trial))
    expect largest_sizes(world, property, sample, trials)
      .all(largest => largest <= world.allowance_for(property))
    judged += judged_count(world, property, sample, trials)
  }

  expect reported == judged
}

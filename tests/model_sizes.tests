// Holds the measurements of erratic rules against plain definitions of the sizes.

import paradoxes {
  Allowances, Bundle, Magnitude, Options, Property, Ranking, Reading, Request, WorstCase,
}
import ./helpers/conversions { Goods, Numbered }
import ./helpers/erratic { Scene, World }
import ./helpers/plain_properties { is_reordering, judged_count, largest_sizes, trials_by_sample }
import ./helpers/witness { Onlooker, Witness, expect_real, witnessed_probe }
import ./helpers/worlds { bundles, one_good, probe_world, rankings, scene_of }

with Witness = Onlooker {}

test "measuring reports just the sizes that the trials show, and changes no verdict" (seed: u32) {
  set_time_limit(180s)
  match seed % 3 {
    0 => expect_measurements<Int, Int>(one_good(seed))
    1 => expect_measurements<Bundle, Bundle>(bundles(seed))
    else => expect_measurements<Bundle, Ranking>(rankings(seed))
  }
}

test "measuring does so in many worlds of one good" {
  expect_measurements<Int, Int>(one_good(each(0..150)))
}

test "measuring does so in many worlds of bundles and rankings" {
  seed = each(0..30)
  expect_measurements<Bundle, Bundle>(bundles(seed))
  expect_measurements<Bundle, Ranking>(rankings(seed))
}

const most = Int.max_value()

const any_size = Allowances {
  tie_breaking: most,
  envy: most,
  lying: most,
  splitting: most,
  departure: most,
  more_supply: most,
}

fn expect_measurements<G: Goods + Numbered + Equal, R: Request + Numbered + Equal>(world: World) {
  for property in Property.all {
    // With every size excused, an unmeasured probe asks the rule about all the trials and no more.
    var options = Options { properties: [property], allowances: any_size, shrink_effort: 0 }
    (_, all_trials) = witnessed_probe<G, R>(world, options)
    expected = plain_readings(world, property, all_trials[world.samples.size..])

    options.allowances = world.allowances
    options.measure = true
    (card, asked) = witnessed_probe<G, R>(world, options)
    measured = card.findings[0].measurement else panic("the probe was measuring")
    expect measured.samples == expected
    expect card.findings[0].skipped
      == asked[world.samples.size..].count(scene => world.outcome(scene) is none)

    // Each trial is run once, apart from two each for the first example and the worst case.
    expect Set.of(asked) == Set.of(all_trials) and asked.size <= all_trials.size + 4

    sizes = expected.flat_map(reading => reading.sizes else [])
    beyond = sizes.count(size => size > world.allowance_for(property))
    expect (card.verdict(property) is :broken(_)) == (beyond > 0)
    expect measured.beyond_allowance() == beyond and measured.claimants() == sizes.size
    expect measured.largest() == sizes.max()
    expect (measured.worst is none) == sizes.all(size => size == 0)
    if measured.worst is some(worst) { expect_worst(world, property, expected, worst) }

    options.shrink_effort = 300
    (shrunk, _) = witnessed_probe<G, R>(world, options)
    expect shrunk.findings[0].measurement == measured
    options.measure = false
    expect probe_world<G, R>(world, options, _ => {}).verdict(property) == shrunk.verdict(property)
  }
}

fn plain_readings(world: World, property: Property, asked: [Scene]) -> List<Reading> {
  var readings = List<Reading>()
  for at, trials in trials_by_sample(world, property, asked) {
    sample = world.samples[at]
    if world.outcome(sample) is none {
      readings.push(Reading { judged: 0, skipped: 0, sizes: none })
      continue
    }

    skipped = trials.count(trial => world.outcome(trial) is none)
    judged = judged_count(world, property, sample, trials)
    sizes = largest_sizes(world, property, sample, trials).map(largest => Magnitude(largest))
    readings.push(Reading { judged, skipped, sizes: if judged > 0 { sizes } else { none } })
  }

  readings
}

fn expect_worst<G: Goods + Numbered, R: Request + Numbered>(
  world: World,
  property: Property,
  readings: [Reading],
  worst: WorstCase<G, R>,
) {
  for at, reading in readings {
    for claimant, size in reading.sizes else [] {
      expect size <= worst.size
      expect (at, claimant) >= (worst.sample, worst.claimant) or size < worst.size
    }
  }

  example = worst.example
  expect_real(World { ..world, allowances: Allowances {} }, property, example)
  (sample, before) = (world.samples[worst.sample], scene_of(example.before.situation))
  expect match property {
    :no_favoritism => is_reordering(sample, before)
    :no_loss_from_more => before.claimants == sample.claimants
    else => before == sample
  }

  effect = example.effects[example.subject]
  expect effect.name == sample.claimants[worst.claimant].name
  expect effect.after is some(after) and (after.value - effect.before.value).abs() == worst.size
  expect readings[worst.sample].sizes?.get(worst.claimant) == worst.size
}

// Measuring runs every trial, and reports each claimant's largest size.

import paradoxes {
  Allowances, Magnitude, Measurement, Options, Property, Reading, Scorecard, Situation, probe,
}
import ./helpers/clusters { machine, runs, whole_jobs }
import ./helpers/options { only }
import ./helpers/rules {
  Refused, all_or_nothing, as_requested, budget, city, first_come, in_cents, servers, tapering,
  up_to_request, yields_to_the_loudest,
}

fn measured(card: Scorecard<Int, Int>) -> Measurement<Int, Int> {
  card.findings[0].measurement else panic("the probe was measuring")
}

fn reading(judged: Int, sizes: List<Magnitude>) -> Reading { Reading { judged, sizes } }

test "a lie is worth millions to the city's departments, and a split a cent" {
  card = probe(in_cents, [city()], up_to_request, Options { measure: true })
  expect card.findings.map(finding => finding.measurement?.samples else []) == [
    [reading(6, [0, 12_961_784, 5_184_713])],
    [reading(5, [0, 0, 0])],
    [reading(60, [18_853_503, 12_961_784, 5_184_713])],
    [reading(63, [0, 1, 0])],
    [reading(3, [0, 0, 0])],
    [reading(150, [0, 0, 0])],
  ]

  envy = card.measurement(:no_envy) else panic("envy was measured")
  expect envy.beyond_allowance() == 2 and envy.claimants() == 3 and envy.largest() == 12_961_784
}

test "measuring changes no verdict and no small example, whatever is allowed" {
  allowances = each(
    Allowances {},
    Allowances { splitting: 1 },
    Allowances { lying: 18_853_503 },
    Allowances { lying: 18_853_502 },
  )

  plain = probe(in_cents, [city()], up_to_request, Options { allowances })
  card = probe(in_cents, [city()], up_to_request, Options { allowances, measure: true })
  for property in Property.all {
    expect card.verdict(property) == plain.verdict(property)
    expect plain.measurement(property) is none
  }
}

test "a loss from more supply is measured from the most that the claimant had" {
  (more_supply, survives) = each((0, false), (6, false), (7, true))
  options = only(:no_loss_from_more, allowance: more_supply, measure: true)
  card = probe(tapering, [budget(10, [100, 100])], up_to_request, options)
  expect measured(card).samples == [reading(50, [7, 0])]
  verdict = card.verdict(:no_loss_from_more)
  expect if survives { verdict is :survived(50) } else { verdict is :broken(_) }
  expect card.measurement(:no_envy) is none
}

test "a loss between two series of supplies is measured" {
  (more_supply, survives) = each((0, false), (4, false), (5, true))
  options = only(:no_loss_from_more, allowance: more_supply, measure: true)
  sample = Situation(machine(2, 2), [("Video", machine(4, 4)), ("Mail", machine(4, 2))])
  card = probe(whole_jobs, [sample], (job, share) => 5 * runs(job, share), options)
  expect card.findings[0].measurement?.samples == [reading(102, [0, 5])]
  verdict = card.verdict(:no_loss_from_more)
  expect if survives { verdict is :survived(102) } else { verdict is :broken(_) }
}

test "the samples after a break are measured too, and no allowance is subtracted" {
  (tie_breaking, beyond) = each((0, 5), (2, 3))
  options = only(:no_favoritism, allowance: tie_breaking, measure: true)
  found =
    measured(probe(first_come, [budget(10, [6, 6]), budget(10, [3, 8, 8])], up_to_request, options))
  expect found.samples == [reading(1, [2, 2]), reading(5, [3, 8, 8])]
  expect found.beyond_allowance() == beyond and found.claimants() == 5
}

test "a sample with no trials has no sizes, and its claimants aren't counted" {
  (departure, beyond) = each((0, 1), (4, 0))
  options = only(:no_loss_from_departure, allowance: departure, measure: true)
  card = probe(all_or_nothing, [budget(10, [5]), budget(10, [6, 8, 4])], up_to_request, options)
  expect measured(card).samples == [Reading {}, reading(3, [0, 0, 4])]
  expect measured(card).beyond_allowance() == beyond and measured(card).claimants() == 3
  verdict = card.verdict(:no_loss_from_departure)
  expect if beyond == 0 { verdict is :survived(3) } else { verdict is :broken(_) }
}

test "nor has a sample whose trials were all skipped, or whose own allocation is impossible" {
  card = probe(
    situation => if situation.claimants.size == 1 {
      fail Refused {}
    } else {
      as_requested(situation)
    },
    [budget(1, [2, 2]), budget(4, [2, 2])],
    up_to_request,
    only(:no_loss_from_departure, measure: true),
  )

  expect measured(card).samples == [Reading {}, Reading { skipped: 2 }]
  expect measured(card).largest() is none and card.findings[0].verdict is :untested
}

test "an impossible allocation that only measuring meets is reported, and gives no size" {
  var options = only(:no_gain_from_lying, effort: 0)
  plain = probe(yields_to_the_loudest, [servers()], up_to_request, options)
  expect plain.findings[0].verdict is :broken(_) and plain.impossible is none

  options.measure = true
  card = probe(yields_to_the_loudest, [servers()], up_to_request, options)
  expect card.impossible?.flaw == :overdrawn("") and card.findings[0].skipped == 2
  expect measured(card).samples == [Reading { judged: 58, skipped: 2, sizes: [24, 24, 6] }]
}

test "sizes are exact for values at both ends of the range" {
  most = Int.max_value()
  property = each(Property.no_envy, :no_favoritism)
  card = probe(
    first_come,
    [budget(1, [1, 1])],
    (_, share) => if share > 0 { most } else { Int.min_value() },
    only(property, allowance: most, measure: true),
  )

  expect measured(card).largest() == 18_446_744_073_709_551_615
  expect card.verdict(property) is :broken(_)
}

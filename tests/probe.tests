import paradoxes { BadSamples, Options, Situation, probe }
import ./helpers/options { only }
import ./helpers/rules {
  Budget, Refused, all_or_nothing, as_requested, budget, equal_parts, first_come, first_example,
  largest_remainders, more_is_better, up_to_request,
}

test "the last in line envies the first" {
  options = only(:no_envy, effort: 0)
  example = first_example(probe(first_come, [budget(10, [8, 8])], up_to_request, options))
  expect example.change == :compare(1, 0)
}

test "nobody envies a larger share that they have no use for" {
  card = probe(first_come, [budget(20, [8, 2, 5])], up_to_request, only(:no_envy, effort: 0))
  expect card.verdict(:no_envy) is :survived(6) and card.passed()
  expect card.verdict(:no_gain_from_lying) is :untested
}

test "sharing in proportion rewards an inflated request" {
  example = first_example(
    probe(
      largest_remainders,
      [budget(10, [8, 8])],
      up_to_request,
      only(:no_gain_from_lying, effort: 0),
    )
  )
  expect example.change is :lie(liar, lie)
    and lie > example.before.situation.claimants[liar].request
}

test "a lie that only brings in more than is needed isn't a gain" {
  options = only(:no_gain_from_lying, effort: 0)
  card = probe(first_come, [budget(100, [8, 8])], up_to_request, options)

  // Each tries 0, 1, 4 to 7, 9 to 12, 16, 24 and 80.
  expect card.verdict(:no_gain_from_lying) is :survived(26) and card.allocations == 27
}

test "equal parts reward splitting" {
  options = only(:no_gain_from_splitting, effort: 0)
  card = probe(equal_parts, [budget(12, [9, 9])], up_to_request, options)
  expect first_example(card).change is :split(_, _, _) and not card.passed()
}

test "under largest remainders, a departure can cost someone a seat" {
  example = first_example(
    probe(
      largest_remainders,
      [budget(2, [10, 3, 2, 1])],
      more_is_better,
      only(:no_loss_from_departure, effort: 0),
    )
  )
  effect = example.effects[example.subject]
  expect effect.after is some(after) and after.share < effect.before.share
}

test "largest remainders has the Alabama paradox" {
  card = probe(
    largest_remainders,
    [budget(10, [6, 6, 2])],
    more_is_better,
    only(:no_loss_from_more, effort: 0),
  )
  example = first_example(card)
  expect example.change == :enlarge(11) and example.subject == 2
  expect example.before.shares == [4, 4, 2] and example.after.shares == [5, 5, 1]
}

test "a loss is found between two larger supplies, though neither is worse than the sample" {
  options = only(:no_loss_from_more, effort: 0)
  card = probe(largest_remainders, [budget(7, [6, 6, 2])], more_is_better, options)
  example = first_example(card)
  expect example.before.situation.supply == 10 and example.change == :enlarge(11)
}

test "trials are counted over all the samples" {
  card = probe(equal_parts, [budget(9, [1, 2]), budget(9, [1, 2, 3])], more_is_better)
  expect card.verdict(:no_envy) is :survived(8)
  expect card.verdict(:no_loss_from_departure) is :survived(5)
}

test "each chosen property gets a finding, in that order, even if it's chosen twice" {
  options = Options { properties: [:no_envy, :no_favoritism, :no_envy] }
  card = probe(all_or_nothing, [budget(20, [6, 8, 2])], up_to_request, options)
  expect card.findings.map(finding => finding.property) == options.properties
  expect card.findings.map(finding => finding.verdict) == [:survived(6), :survived(5), :survived(6)]
  expect card.allocations == 6
}

test "if no property is chosen, just the sample's own allocation is checked" {
  card = probe(all_or_nothing, [budget(20, [6, 8, 2])], up_to_request, Options { properties: [] })
  expect card.passed() and card.allocations == 1 and card.findings.is_empty()
}

test "a property with no trials hasn't survived" {
  card = probe(
    equal_parts,
    [budget(9, [1])],
    more_is_better,
    only(each(:no_envy, :no_loss_from_departure, :no_gain_from_splitting), effort: 0),
  )
  expect card.findings[0].verdict is :untested and not card.passed()
}

test "an overdrawn sample fails the scorecard, and is no evidence about a property" {
  card = probe(as_requested, [budget(5, [1, 9])], more_is_better)
  expect card.impossible?.flaw == :overdrawn("")
  expect card.findings.all(finding => finding.verdict is :untested)
  expect not probe(as_requested, [budget(5, [1, 9])], more_is_better, Options { properties: [] })
    .passed()
}

test "a lie that overdraws the supply is reported as that, and not as a gain" {
  options = only(:no_gain_from_lying, effort: 0)
  card = probe(as_requested, [budget(16, [8, 8])], more_is_better, options)
  expect card.impossible?.flaw == :overdrawn("") and not card.passed()
  expect card.findings[0].verdict is :survived(12) and card.findings[0].skipped == 14
}

fn needs_three(situation: Budget) -> List<Int> {
  if situation.claimants.size < 3 { fail Refused {} }
  equal_parts(situation)
}

test "a variation that the rule refuses is skipped, but a sample that it refuses is a failure" {
  options = only(:no_loss_from_departure, effort: 0)
  card = probe(needs_three, [budget(9, [1, 2, 3])], more_is_better, options)
  expect card.findings[0].verdict is :untested and card.findings[0].skipped == 3
  expect probe(needs_three, [budget(9, [1, 2])], more_is_better) fails Refused {}
}

test "bad samples are rejected" {
  good = budget(9, [1, 2])
  twice = Situation(9, [("Ann", 1), ("Ann", 2)])
  expect probe(equal_parts, List<Budget>(), more_is_better) fails BadSamples.empty
  expect probe(equal_parts, [good, budget(9, [])], more_is_better) fails :no_claimants(1)
  expect probe(equal_parts, [budget(-1, [1])], more_is_better) fails :negative_supply(0)
  expect probe(equal_parts, [budget(9, [1, -1])], more_is_better) fails :invalid_request(0, "Bo")
  expect probe(equal_parts, [twice], more_is_better) fails :repeated_name(0, "Ann")

  apart = Situation(9, [("Ann", 1), ("Bo", 1), ("Ann", 2)])
  expect probe(equal_parts, [good, apart], more_is_better) fails :repeated_name(1, "Ann")
}

expect "{BadSamples.empty}" == "there are no samples"
expect "{BadSamples.no_claimants(1)}" == "samples[1] has no claimants"
expect "{BadSamples.negative_supply(0)}" == "samples[0] has a negative supply"
expect "{BadSamples.repeated_name(2, "Ann")}" == "samples[2] has two claimants named Ann"
expect "{BadSamples.invalid_request(3, "Bo")}" == "samples[3] has an invalid request from Bo"
expect "{BadSamples.negative_extra_supply(1)}" == "extra_supplies[1] has a negative amount"

test "the largest amounts and values don't overflow" {
  most = Int.max_value()
  samples = [budget(each(most, most - 1), [most, most])]
  options = Options { shrink_effort: each(0, 500) }
  card = probe(
    first_come,
    samples,
    (_, share) => if share > 0 { most } else { Int.min_value() },
    options,
  )
  expect card.impossible is none and card.verdict(:no_favoritism) is :broken(_)
  expect "{card}".contains("loses 18446744073709551615")
}

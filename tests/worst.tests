// A worst case is the largest paradox of a property, as it was found on the sample.

import paradoxes { Options, Property, Scorecard, WorstCase, probe }
import ./helpers/options { only }
import ./helpers/rules {
  all_or_nothing, budget, city, first_come, first_example, in_cents, servers, tapering,
  up_to_request, yields_to_the_loudest,
}

fn worst_of(card: Scorecard<Int, Int>) -> WorstCase<Int, Int> {
  card.findings[0].measurement?.worst else panic("some size is above 0")
}

// The subject's name, and their value before and after.
fn story(worst: WorstCase<Int, Int>) -> (Text, Int, Int?) {
  effect = worst.example.effects[worst.example.subject]
  (effect.name, effect.before.value, effect.after?.value)
}

test "the worst lie is the whole sample's, while the small example is still small" {
  card = probe(in_cents, [city()], up_to_request, only(:no_gain_from_lying, measure: true))
  worst = worst_of(card)
  expect (worst.sample, worst.claimant, worst.size) == (0, 0, 18_853_503)
  expect story(worst) == ("Roads", 61_146_497, 80_000_000)
  expect worst.example.before.situation == city()
  expect first_example(card).before.situation.supply < 10
}

test "a property has no worst case if all of its sizes are 0" {
  card = probe(in_cents, [city()], up_to_request, Options { measure: true })
  without = card.findings.filter(finding => finding.measurement?.worst is none)
  expect without.map(finding => finding.property)
    == [Property.no_favoritism, :no_loss_from_departure, :no_loss_from_more]
}

test "an excused paradox still has a worst case" {
  options = only(:no_gain_from_splitting, allowance: 1, measure: true)
  card = probe(in_cents, [city()], up_to_request, options)
  expect card.verdict(:no_gain_from_splitting) is :survived(63)
  expect story(worst_of(card)).0 == "Schools" and worst_of(card).size == 1
}

test "the worst loss from more supply starts at the claimant's peak" {
  options = only(:no_loss_from_more, measure: true)
  worst = worst_of(probe(tapering, [budget(10, [100, 100])], up_to_request, options))
  expect worst.example.before.situation.supply == 15 and worst.example.after.situation.supply >= 22
  expect story(worst) == ("Ann", 15, 8)
}

test "a tie goes to the earliest sample, and then to the claimant who is listed first" {
  samples = [budget(10, [6, 6]), budget(10, [3, 8, 8]), budget(10, [8, 8, 3])]
  worst = worst_of(probe(first_come, samples, up_to_request, only(:no_favoritism, measure: true)))
  expect (worst.sample, worst.claimant, worst.size) == (1, 1, 8) and story(worst) == ("Bo", 8, 0)
}

test "a tie goes to the claimant who is listed first, though another's loss was met first" {
  card = probe(
    situation => situation.claimants.map(_ => if situation.claimants.size == 3 { 1 } else { 0 }),
    [budget(3, [1, 1, 1])],
    up_to_request,
    only(:no_loss_from_departure, measure: true),
  )

  expect story(worst_of(card)) == ("Ann", 1, 0) and worst_of(card).example.change is :leave(1 | 2)
}

test "the worst case is about whoever loses most, and keeps its sample's position" {
  samples = [budget(10, [5]), budget(10, [6, 8, 4])]
  worst = worst_of(
    probe(all_or_nothing, samples, up_to_request, only(:no_loss_from_departure, measure: true))
  )
  expect worst.sample == 1 and story(worst) == ("Cy", 4, 0) and worst.example.change == :leave(0)
}

test "neither an impossible sample nor an impossible trial makes the worst case" {
  samples = [budget(1, [900, 900]), servers()]
  options = only(:no_gain_from_lying, measure: true)
  worst = worst_of(probe(yields_to_the_loudest, samples, up_to_request, options))
  expect worst.sample == 1 and story(worst) == ("Search", 54, 78)
}

// An allowance excuses sizes up to and including it, for its own property alone.

import paradoxes { Allowances, Options, Property, Scorecard, probe }
import ./helpers/options { only }
import ./helpers/rules {
  all_or_nothing, budget, city, first_example, in_cents, tapering, up_to_request,
}

fn city_card(allowances: Allowances) -> Scorecard<Int, Int> {
  probe(in_cents, [city()], up_to_request, Options { allowances })
}

fn broken_in(card: Scorecard<Int, Int>) -> List<Property> {
  card.findings.filter(finding => finding.verdict is :broken(_)).map(finding => finding.property)
}

test "a cent from splitting can be accepted, while lying stays broken" {
  card = city_card(Allowances { splitting: 1 })
  expect card.verdict(:no_gain_from_splitting) is :survived(63)
  expect broken_in(card) == [:no_envy, :no_gain_from_lying]
}

test "the largest gain from lying can be accepted, while splitting stays broken" {
  card = city_card(Allowances { lying: 18_853_503 })
  expect card.verdict(:no_gain_from_lying) is :survived(60)
  expect broken_in(card) == [:no_envy, :no_gain_from_splitting]
}

test "a small example still exceeds its allowance" {
  :broken(example) = city_card(Allowances { lying: 18_853_502 }).verdict(:no_gain_from_lying)
    else panic("Roads gains a cent more")
  effect = example.effects[example.subject]
  expect effect.after is some(after) and after.value - effect.before.value > 18_853_502
}

test "a loss from a departure is excused up to its allowance" {
  (departure, survives) = each((3, false), (4, true))
  options = only(:no_loss_from_departure, allowance: departure)
  card = probe(all_or_nothing, [budget(10, [5]), budget(10, [6, 8, 4])], up_to_request, options)
  verdict = card.verdict(:no_loss_from_departure)
  expect if survives { verdict is :survived(3) } else { verdict is :broken(_) }
}

test "small losses from more supply add up, though each step is within the allowance" {
  samples = [budget(10, [100, 100])]
  options = only(:no_loss_from_more, allowance: 6)
  example = first_example(probe(tapering, samples, up_to_request, options))
  expect example.before.shares[0] == 15 and example.after.shares[0] == 8

  card = probe(tapering, samples, up_to_request, only(:no_loss_from_more, allowance: 7))
  expect card.verdict(:no_loss_from_more) is :survived(50)
}

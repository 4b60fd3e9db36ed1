// Probes rules on a large sample, and checks that their examples still come out small.

import paradoxes { Allowances, Claimant, Options, Property, Scorecard, Situation, probe }
import /tests/helpers/options { only }
import /tests/helpers/rules { all_or_nothing, equal_parts, in_cents, up_to_request }

const crowd = 1_000

// Whether just these properties are broken, each by an example with a handful of claimants.
fn breaks_only(card: Scorecard<Int, Int>, expected: [Property]) -> Bool {
  Console.print("{card}\n")
  card.impossible is none and card.findings.all(finding => match finding.verdict {
    :broken(example) => expected.has(finding.property) and example.effects.size <= 5
    :survived(_) => not expected.has(finding.property)
    :untested => false
  })
}

// Half of the extra supplies are cuts, and none of them is among the 150 usual ones.
fn survives_many_supplies(samples: [Situation<Int, Int>]) -> Bool {
  extras = List.filled_by(1_000, at => 777 + at * 200_000)
  card = probe(equal_parts, samples, up_to_request, only(:no_loss_from_more), extras)
  Console.print("{card}\n")
  card.verdict(:no_loss_from_more) is :survived(1_150)
}

fn claimants_in_a_lie(samples: [Situation<Int, Int>], effort: Size) -> Size? {
  options = only(:no_gain_from_lying, allowance: 1, effort: effort)

  card = probe(all_or_nothing, samples, up_to_request, options)
  :broken(example) = card.verdict(:no_gain_from_lying) else return none
  Console.print("With an effort of {effort}, a lie has {example.effects.size} claimants.")
  example.effects.size
}

fn main() -> u8 {
  claimants = List.filled_by(crowd, at => Claimant {
    name: "Team {at}",
    request: 100_000 + at * 7_919_117 % 500_009,
  })

  samples = [Situation { supply: crowd * 100_000, claimants }]
  options = Options { allowances: Allowances { tie_breaking: 1, envy: 1 } }
  results = [
    breaks_only(probe(in_cents, samples, up_to_request, options), [
      :no_envy,
      :no_gain_from_lying,
      :no_gain_from_splitting,
      :no_loss_from_more,
    ]),
    breaks_only(probe(all_or_nothing, samples, up_to_request, options), [
      :no_envy,
      :no_favoritism,
      :no_gain_from_lying,
      :no_gain_from_splitting,
      :no_loss_from_more,
    ]),
    breaks_only(probe(equal_parts, samples, up_to_request, options), [:no_gain_from_splitting]),
    survives_many_supplies(samples),
    // This example stays large when the effort runs out, and more effort helps.
    claimants_in_a_lie(samples, Options {}.shrink_effort) == 287,
    claimants_in_a_lie(samples, 1_000_000) == 2,
  ]

  if results.has(false) { 1 } else { 0 }
}

// Probes rules on a large sample, and checks that their examples still come out small.

import paradoxes { Allowances, Claimant, Options, Property, Scorecard, Situation, probe }

const crowd = 1_000

fn in_proportion(budget: Situation<Int, Int>) -> List<Int> {
  requests = budget.claimants.map(team => team.request)
  total = requests.sum()
  if total <= budget.supply { return requests }

  var shares = requests.map(request => request * budget.supply / total)
  var queue = List.filled_by(requests.size, at => at)
  queue.sort_by_int(at => -(requests[at] * budget.supply % total))
  for at in queue.first_items(budget.supply - shares.sum()) { shares[at] += 1 }
  shares
}

// Grants each request in full if it still fits.
fn all_or_nothing(budget: Situation<Int, Int>) -> List<Int> {
  var shares = List<Int>(), left = budget.supply
  for team in budget.claimants {
    share = if team.request <= left { team.request } else { 0 }
    shares.push(share)
    left -= share
  }

  shares
}

fn equal_parts(budget: Situation<Int, Int>) -> List<Int> {
  budget.claimants.map(_ => budget.supply / budget.claimants.size)
}

fn amount_used(team: Claimant<Int>, share: Int) -> Int { min(share, team.request) }

// Whether just these properties are broken, each by an example with a handful of claimants.
fn breaks_only(card: Scorecard<Int, Int>, expected: [Property]) -> Bool {
  Console.print("{card}\n")
  card.impossible is none and card.findings.all(finding => match finding.verdict {
    :broken(example) => expected.has(finding.property) and example.effects.size <= 5
    :survived(_) => not expected.has(finding.property)
    :untested => false
  })
}

// Half of the extra supplies are cuts, and none of them is among the 150 usual ones.
fn survives_many_supplies(samples: [Situation<Int, Int>]) -> Bool {
  extras = List.filled_by(1_000, at => 777 + at * 200_000)
  card =
    probe(equal_parts, samples, amount_used, Options { properties: [:no_loss_from_more] }, extras)
  Console.print("{card}\n")
  card.verdict(:no_loss_from_more) is :survived(1_150)
}

fn claimants_in_a_lie(samples: [Situation<Int, Int>], shrink_effort: Size) -> Size? {
  options = Options {
    properties: [:no_gain_from_lying],
    allowances: Allowances { lying: 1 },
    shrink_effort,
  }

  card = probe(all_or_nothing, samples, amount_used, options)
  :broken(example) = card.verdict(:no_gain_from_lying) else return none
  Console.print("With an effort of {shrink_effort}, a lie has {example.effects.size} claimants.")
  example.effects.size
}

fn main() -> u8 {
  claimants = List.filled_by(crowd, at => Claimant {
    name: "Team {at}",
    request: 100_000 + at * 7_919_117 % 500_009,
  })

  samples = [Situation { supply: crowd * 100_000, claimants }]
  options = Options { allowances: Allowances { tie_breaking: 1, envy: 1 } }
  results = [
    breaks_only(probe(in_proportion, samples, amount_used, options), [
      :no_envy,
      :no_gain_from_lying,
      :no_gain_from_splitting,
      :no_loss_from_more,
    ]),
    breaks_only(probe(all_or_nothing, samples, amount_used, options), [
      :no_envy,
      :no_favoritism,
      :no_gain_from_lying,
      :no_gain_from_splitting,
      :no_loss_from_more,
    ]),
    breaks_only(probe(equal_parts, samples, amount_used, options), [:no_gain_from_splitting]),
    survives_many_supplies(samples),
    // This example stays large when the effort runs out, and more effort helps.
    claimants_in_a_lie(samples, Options {}.shrink_effort) == 287,
    claimants_in_a_lie(samples, 1_000_000) == 2,
  ]

  if results.has(false) { 1 } else { 0 }
}

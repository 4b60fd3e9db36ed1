// A valuation may look needs up by name. Shrinking can't change those, so it mustn't pass off
// another request as the truth.

import paradoxes { Claimant, Options, probe }
import ./rules { Budget, budget, first_come, first_example, more_is_better }

// Grants each request, up to an equal part. Its one fault is that it cuts 40 to 45 down to 30.
fn with_a_dip(situation: Budget) -> List<Int> {
  part = situation.supply / situation.claimants.size
  situation.claimants.map(who => min(part, if 40 <= who.request <= 45 { 30 } else { who.request }))
}

fn needs_by_name(claimant: Claimant<Int>, share: Int) -> Int {
  min(share, if claimant.name == "Ann" { 42 } else { 35 })
}

test "someone who envies or lies isn't made to ask for less than they need" {
  options = Options { properties: [each(:no_envy, :no_gain_from_lying)] }
  example = first_example(probe(with_a_dip, [budget(100, [42, 35])], needs_by_name, options))
  expect example.before.situation.claimants[example.subject].request == 42

  // The rest of the example is still made small.
  expect example.before.situation.supply == 62
  expect example.before.situation.claimants[1].request <= 31
}

test "nor is someone whose needs could be anything, since more is always better" {
  options = Options { properties: [:no_envy] }
  example = first_example(probe(first_come, [budget(100, [80, 80])], more_is_better, options))
  expect example.before.situation == budget(1, [1, 80])
}

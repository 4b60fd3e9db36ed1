// Checks what a user gives the probe, before the rule is run on any of it.

import ../paradoxes { BadSamples }
import ./goods { Goods }
import ./outcome { Claimant, Situation }
import ./request { Request }

pub fn check_samples<G: Goods, R: Request>(samples: [Situation<G, R>]) fails BadSamples {
  claim succeeds == are_good(samples)

  if samples.is_empty() { fail :empty }
  for at, sample in samples {
    // With nobody to gain or lose, trials would be counted that couldn't have found anything.
    if sample.claimants.is_empty() { fail :no_claimants(at) }
    if is_negative(sample.supply) { fail :negative_supply(at) }

    var names = Set<Text>()
    for done, claimant in sample.claimants {
      invariant every name: Text {
        names.has(name) == any earlier in 0..done { sample.claimants[earlier].name == name }
      }

      invariant every earlier in 0..done { is_good_claimant(sample.claimants, earlier) }

      if names.has(claimant.name) { fail :repeated_name(at, claimant.name) }
      if not claimant.request.is_valid() { fail :invalid_request(at, claimant.name) }
      names.add(claimant.name)
    }
  }
}

pub fn check_extra_supplies<G: Goods>(extras: [G]) fails BadSamples {
  claim succeeds == every extra in extras { extra.covers([]) }

  if extras.find_where(extra => is_negative(extra)) is some(at) { fail :negative_extra_supply(at) }
}

// Only a negative supply is overdrawn when nothing is handed out.
fn is_negative<G: Goods>(supply: G) -> Bool { Goods.flaw(supply, []) is not none }

pub spec fn are_good<G: Goods, R: Request>(samples: [Situation<G, R>]) -> Bool {
  samples.size > 0 and every sample in samples {
    sample.claimants.size > 0
      and sample.supply.covers([])
      and every at in 0..sample.claimants.size { is_good_claimant(sample.claimants, at) }
  }
}

spec fn is_good_claimant<R: Request>(claimants: [Claimant<R>], at: Int) -> Bool {
  claimant = claimants.get(at) else return false
  claimant.request.is_valid()
    and every earlier in 0..at { claimants[earlier].name != claimant.name }
}

// A witness sees every situation that the rule is given, so that a scorecard can be held against
// what really happened.

import paradoxes { Example, Impossible, Options, Property, Ranking, Request, Scorecard, Verdict }
import ./conversions { Goods, Numbered }
import ./erratic { Scene, World }
import ./plain_properties { breaks, is_well_formed, replacing, twins, without }
import ./worlds { probe_world, scene_of }

pub port Witness {
  saw(scene: Scene) pure
}

pub data Onlooker {}

pub Onlooker is Witness {
  fn saw(self, _scene: Scene) {}
}

// Checks what holds of every scorecard, and also returns the situations that the rule was given.
pub fn witnessed_probe<G: Goods + Numbered, R: Request + Numbered>(
  world: World,
  options: Options,
) -> (Scorecard<G, R>, List<Scene>) {
  earlier = Witness.saw.calls.size
  card = probe_world<G, R>(world, options, Witness.saw)
  asked = Witness.saw.calls[earlier..].map(call => call.args.scene)
  expect asked.all(scene => is_well_formed(world, scene))

  answered = asked.filter(scene => world.shares(scene) is not none)
  all_are_possible = answered.all(scene => world.outcome(scene) is not none)
  expect (card.impossible is none) == all_are_possible
  if card.impossible is some(impossible) { expect_real_flaw(world, impossible) }
  expect card.allocations == answered.size
  expect card.passed()
    == (all_are_possible
      and card.findings.all(finding => (trial_count(finding.verdict) else 0) > 0))

  for finding in card.findings {
    :broken(example) = finding.verdict else continue
    expect_real(world, finding.property, example)

    // The requests that an example takes to be true are a sample's, unless they've been shrunk.
    claimants = scene_of(example.before.situation).claimants
    expect options.shrink_effort > 0
      or world.samples.any(sample => claimants.all(who => sample.claimants.has(who)))
  }

  (card, asked)
}

pub fn trial_count<G: Goods, R>(verdict: Verdict<G, R>) -> Int? {
  match verdict {
    :survived(trials) => trials
    :untested => 0
    :broken(_) => none
  }
}

pub fn expect_real<G: Goods + Numbered, R: Request + Numbered>(
  world: World,
  property: Property,
  example: Example<G, R>,
) {
  (before, after) = (scene_of(example.before.situation), scene_of(example.after.situation))
  expect world.outcome(before) == example.before.shares.map(share => share.numbers())
  expect world.outcome(after) == example.after.shares.map(share => share.numbers())
  expect breaks(world, property, before.claimants[example.subject], before, after)

  // The change that the example names is the one that was made.
  claimants = before.claimants
  expect match example.change {
    :compare(at, _) => at == example.subject
    :reorder(positions) => positions.map(at => after.claimants[at]) == claimants
    :enlarge(supply) => supply.numbers() == after.supply
    :leave(at) => after == without(claimants[at].name, before)
    :split(at, first, second) => after
      == replacing(claimants[at], twins(claimants[at], first.numbers(), second.numbers()), before)
    :lie(at, lie) => at == example.subject and after.claimants[at].request == lie.numbers()
  }

  expect example.effects.size == claimants.size
  for at, who in claimants {
    effect = example.effects[at]
    expect effect.name == who.name
    expect effect.before.share.numbers() == world.share_of(who.name, before)
    expect effect.before.value == world.worth(who, effect.before.share.numbers())
    expect (effect.after is none) == after.claimants.all(claimant => claimant.name != who.name)

    holding = effect.after else continue
    holder = if example.change is :compare(envious, envied) and at == envious { envied } else { at }
    expect holding.share.numbers() == world.share_of(claimants[holder].name, after)
    expect holding.value == world.worth(who, holding.share.numbers())
  }
}

fn expect_real_flaw<G: Goods + Numbered, R: Request + Numbered>(
  world: World,
  impossible: Impossible<G, R>,
) {
  scene = scene_of(impossible.situation)
  shares = impossible.shares.map(share => share.numbers())
  expect world.shares(scene) == shares
  expect match impossible.flaw {
    :wrong_count => shares.size != scene.claimants.size
    :negative(at) => shares[at].any(amount => amount < 0)
    :overdrawn(name) => {
      good = if scene.supply.size == 1 { 0 } else { Ranking([name]).numbers()[0] }
      shares.sum(share => share[good]) > scene.supply[good]
    }
  }
}

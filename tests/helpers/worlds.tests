// Probes an erratic world, whose plain numbers stand for the package's own goods and requests.

import paradoxes { Claimant, Options, Request, Scorecard, Situation, probe }
import ./conversions { Goods, Numbered, bundle_size }
import ./erratic { Scene, World }
import ./plain { Numbers, range }
import ./rules { Refused }

pub fn one_good(seed: Int) -> World { World(seed, :amounts, 1) }
pub fn bundles(seed: Int) -> World { World(seed, :amounts, bundle_size) }
pub fn rankings(seed: Int) -> World { World(seed, :ranking, bundle_size) }

// The world's rule.
pub fn divide<G: Numbered + Owned>(world: World, scene: Scene) -> List<G> {
  shares = world.shares(scene) else fail Refused {}
  shares.map(share => G.of_numbers(share))
}

pub fn probe_world<G: Goods + Numbered, R: Request + Numbered>(
  world: World,
  options: Options,
  watch: pure fn(Scene),
) -> Scorecard<G, R> {
  probe(
    situation => {
      scene = scene_of(situation)
      watch(scene)
      divide<G>(world, scene)
    },
    world.samples.map(sample => situation_of<G, R>(world, sample)),
    (who, share) => world.worth(plain_claimant(who), share.numbers()),
    options,
    world.extra_supplies.map(extra => G.of_numbers(extra).without_zeros(range(0, extra.size))),
  )
}

pub fn plain_claimant<R: Numbered>(who: Claimant<R>) -> Claimant<Numbers> {
  Claimant { name: who.name, request: who.request.numbers() }
}

pub fn scene_of<G: Numbered, R: Numbered>(situation: Situation<G, R>) -> Scene {
  claimants = situation.claimants.map(who => plain_claimant(who))
  Scene { supply: situation.supply.numbers(), claimants }
}

// In half of the worlds, a request only names what it wants, and the supply doesn't name a wanted
// good that it has none of. That mustn't make a difference to the trials.
pub fn situation_of<G: Numbered + Owned, R: Numbered + Owned>(
  world: World,
  scene: Scene,
) -> Situation<G, R> {
  optional = range(0, if world.seed % 2 == 1 { scene.supply.size } else { 0 })
  wanted = optional.filter(good => scene.claimants.any(who => world.kind.wants(who.request, good)))
  Situation {
    supply: G.of_numbers(scene.supply).without_zeros(wanted),
    claimants: scene.claimants.map(who => Claimant {
      name: who.name,
      request: R.of_numbers(who.request).without_zeros(optional),
    }),
  }
}

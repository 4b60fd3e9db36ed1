// Plain definitions of the properties, in an erratic world. They find claimants by name, and share
// no code with the package.

import paradoxes { Claimant, Property }
import ./erratic { Scene, World }
import ./plain { Numbers, largest_losses, permutations, range, tried_supplies }

// Orders of more than 6 claimants are also shuffled.
pub fn shuffles(property: Property, sample: Scene) -> Size {
  if property == :no_favoritism and sample.claimants.size > 6 { 500 } else { 0 }
}

// Given all that the rule was asked after the samples, returns each sample's trials. One whose own
// allocation is impossible has none.
pub fn trials_by_sample(world: World, property: Property, asked: [Scene]) -> List<List<Scene>> {
  var trials = List<List<Scene>>(), made = 0
  for sample in world.samples {
    count = if world.outcome(sample) is none {
      0
    } else {
      promised_trials(world, property, sample).size + shuffles(property, sample)
    }

    trials.push(asked[made..made + count])
    made += count
  }

  expect made == asked.size
  trials
}

// How many of a sample's trials are judged. Envy is judged by looks, without asking the rule again.
pub fn judged_count(world: World, property: Property, sample: Scene, trials: [Scene]) -> Int {
  size = sample.claimants.size
  if property == :no_envy { return size * (size - 1) }
  trials.count(trial => world.outcome(trial) is not none)
}

// The situations that README.md promises to try, apart from shuffles.
pub fn promised_trials(world: World, property: Property, sample: Scene) -> List<Scene> {
  var trials = List<Scene>()
  for who in sample.claimants {
    others = without(who.name, sample)
    match property {
      :no_gain_from_lying => for lie in lies_of(world, who, sample) {
        trials.push(replacing(who, [Claimant { ..who, request: lie }], sample))
      }
      :no_gain_from_splitting => for (first, second) in world.kind.splits(who.request) {
        trials.push(replacing(who, twins(who, first, second), sample))
      }
      :no_loss_from_departure => if not others.claimants.is_empty() { trials.push(others) }
      :no_envy | :no_favoritism | :no_loss_from_more => {}
    }
  }

  if property == :no_favoritism {
    for claimants in promised_orders(sample.claimants) {
      trials.push(Scene { ..sample, claimants })
    }
  } else if property == :no_loss_from_more {
    for supply in tried_supplies(sample.supply, world.extra_supplies) {
      trials.push(Scene { ..sample, supply })
    }
  }

  trials
}

fn lies_of(world: World, who: Claimant<Numbers>, scene: Scene) -> List<Numbers> {
  var rivals = without(who.name, scene).claimants.map(rival => rival.request)

  // Any good of the supply may be added to a ranking, just as if a rival wanted it.
  if world.kind == :ranking { rivals.push(range(0, scene.supply.size)) }
  world.kind.lies(who.request, rivals)
}

fn promised_orders(given: [Claimant<Numbers>]) -> List<List<Claimant<Numbers>>> {
  if given.size <= 6 { return permutations(given).filter(order => order != given) }

  var orders: List<List<Claimant<Numbers>>> = [given.reversed()]
  for at in 1..given.size {
    orders.push(given[at..] + given[..at])
    orders.push(given[..at - 1] + [given[at], given[at - 1]] + given[at + 1..])
  }

  orders
}

// Each claimant's largest size in the trials of a sample that can be judged.
pub fn largest_sizes(world: World, property: Property, sample: Scene, trials: [Scene]) -> Numbers {
  judged = trials.filter(trial => world.outcome(trial) is not none)
  if property == :no_loss_from_more {
    supplies = [sample.supply].list() + judged.map(trial => trial.supply)
    return largest_losses(supplies, supply => {
      sample.claimants.map(who => world.value_in(who, Scene { ..sample, supply }))
    })
  }

  sample.claimants.map(who => {
    // A lie or a split only counts for whoever made it, and a departure for those who stayed.
    counted = judged.filter(trial => match property {
      :no_gain_from_lying | :no_gain_from_splitting => not trial.claimants.has(who)
      else => trial.claimants.has(who)
    })

    own = world.value_in(who, sample)
    values = if property == :no_envy {
      world.possible_shares(sample).map(share => world.worth(who, share))
    } else {
      [own].list() + counted.map(trial => world.value_in(who, trial))
    }

    (low, high) = (values.min() else never, values.max() else never)
    match property {
      :no_favoritism => high - low
      :no_loss_from_departure => own - low
      else => high - own
    }
  })
}

// Whether a gain is a paradox that the property's allowance doesn't excuse. A loss is negative.
pub fn is_unexcused(world: World, property: Property, gain: Int) -> Bool {
  size = match property {
    :no_envy | :no_gain_from_lying | :no_gain_from_splitting => gain
    :no_favoritism => gain.abs()
    :no_loss_from_departure | :no_loss_from_more => -gain
  }

  size > world.allowance_for(property)
}

// Whether going from one situation to the other breaks the property, for this claimant of the
// first.
pub fn breaks(
  world: World,
  property: Property,
  who: Claimant<Numbers>,
  before: Scene,
  after: Scene,
) -> Bool {
  own = world.worth(who, world.share_of(who.name, before))
  gain = world.worth(who, world.share_of(who.name, after)) - own
  is_unfair = is_unexcused(world, property, gain)
  parts = after.claimants.filter(claimant => claimant.name.starts_with(who.name))
  only_they_changed = after == replacing(who, parts, before)
  match property {
    :no_envy => before == after
      and world.possible_shares(before)
        .any(share => is_unexcused(world, property, world.worth(who, share) - own))
    :no_favoritism => is_reordering(before, after) and is_unfair
    :no_gain_from_lying => only_they_changed
      and parts is [liar]
      and lies_of(world, who, before).has(liar.request)
      and is_unfair
    :no_gain_from_splitting => only_they_changed
      and parts is [first, second]
      and world.kind.splits(who.request).has((first.request, second.request))
      and is_unfair
    :no_loss_from_departure => parts.size == 1
      and before.claimants.any(leaver => after == without(leaver.name, before))
      and is_unfair
    :no_loss_from_more => after.claimants == before.claimants
      and after.supply != before.supply
      and range(0, after.supply.size).all(good => after.supply[good] >= before.supply[good])
      and is_unfair
  }
}

// Whether the situation would be accepted as a sample.
pub fn is_well_formed(world: World, scene: Scene) -> Bool {
  names = scene.claimants.map(claimant => claimant.name)
  not names.is_empty()
    and Set.of(names).size == names.size
    and scene.supply.all(amount => amount >= 0)
    and scene.claimants.all(claimant => match world.kind {
      :amounts => claimant.request.all(amount => amount >= 0)
      :ranking => Set.of(claimant.request).size == claimant.request.size
    })
}

pub fn is_reordering(before: Scene, after: Scene) -> Bool {
  after.supply == before.supply
    and after.claimants.size == before.claimants.size
    and before.claimants.all(claimant => after.claimants.has(claimant))
}

pub fn replacing(who: Claimant<Numbers>, others: [Claimant<Numbers>], scene: Scene) -> Scene {
  claimants = scene.claimants.flat_map(each => if each == who { copy others } else { [each] })
  Scene { ..scene, claimants }
}

pub fn without(name: Str, scene: Scene) -> Scene {
  Scene { ..scene, claimants: scene.claimants.filter(claimant => claimant.name != name) }
}

pub fn twins(who: Claimant<Numbers>, first: Numbers, second: Numbers) -> List<Claimant<Numbers>> {
  [Claimant { ..who, request: first }, Claimant { name: "{who.name}'s twin", request: second }]
}

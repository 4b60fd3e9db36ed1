// Rules that follow no principle, for comparing probes with plain definitions.

import paradoxes { Allowances, Claimant, Property, Situation }
import random
import ./plain { Kind, Numbers, range }

pub type Scene = Situation<Numbers, Numbers>

// How often a rule does something. A rare thing is likely to happen in just one trial, so a probe
// that leaves that trial out misses it.
pub table Frequency | one_in: Int {
  not_at_all        | 0
  rarely            | 150
  sometimes         | 16
  often             | 3
}

pub data World {
  seed: Int,
  kind: Kind,
  samples: List<Scene>,
  allowances: Allowances,
  deals: Frequency,
  refuses: Frequency,
  errs: Frequency,
  extra_supplies: List<Numbers> = [],
}

// Makes a world with up to 3 samples. Most have up to 4 claimants, and some have up to 8.
pub fn World.new(seed: Int, kind: Kind, goods: Size) -> World {
  var rng = random.new(seed)
  samples = List.filled_by(rng.between(1, 3), _ => {
    size = if rng.below(8) == 0 { rng.between(5, 8) } else { rng.between(1, 4) }
    Scene {
      supply: List.filled_by(goods, _ => rng.below(if rng.below(4) == 0 { 130 } else { 13 })),
      claimants: List.filled_by(size, at => Claimant {
        name: "ABCDEFGH"[at..at + 1],
        request: random_request(edit rng, kind, goods),
      }),
    }
  })

  var world = World {
    seed,
    kind,
    samples,
    allowances: Allowances { tie_breaking: rng.below(3), envy: rng.below(3) },
    deals: Frequency.all[rng.between(1, 3)],
    refuses: Frequency.all[rng.below(4)],
    errs: Frequency.all[rng.below(4)],
  }

  world.allowances.lying = rng.below(3)
  world.allowances.splitting = rng.below(3)
  world.allowances.departure = rng.below(3)
  world.allowances.more_supply = rng.below(3)
  for sample in samples {
    world.extra_supplies += random_extras(edit rng, sample.supply)
  }

  world
}

// Half of the time there are none. Otherwise they may be smaller than this supply, larger or
// neither, and may repeat.
pub fn random_extras(edit rng: random.Rng, supply: Numbers) -> List<Numbers> {
  if rng.below(2) == 0 { return [] }

  List.filled_by(rng.between(1, 6), _ => match rng.below(4) {
    0 => supply.map(amount => Int(rng.between(0, amount)))
    1 => supply.map(amount => amount + rng.below(2) * rng.below(200))
    2 => supply.map(amount => Int(rng.between(0, 2 * amount)))
    else => supply.map(amount => amount * rng.between(2, 4))
  })
}

fn random_request(edit rng: random.Rng, kind: Kind, size: Size) -> Numbers {
  if kind == :amounts {
    return List.filled_by(size, _ => rng.below(if rng.below(4) == 0 { 41 } else { 7 }))
  }

  var ranking = range(0, size)
  rng.shuffle(edit ranking)
  ranking.first_items(rng.between(0, size))
}

// Usually hands out nothing, which is perfectly fair. In a few situations it deals at random,
// returns impossible shares, or refuses by returning none.
pub fn World.shares(self, scene: Scene) -> List<Numbers>? {
  var key = @seed
  for amount in scene.supply { key = mixed(key, amount) }
  for claimant in scene.claimants {
    key = mixed(key, claimant.name.size * 256 + claimant.name[0])
    for number in claimant.request { key = mixed(key, number) }
  }

  var rng = random.new(key), shares = scene.claimants.map(_ => scene.supply.map(_ => 0))
  if @refuses.strikes(edit rng) and not @samples.has(scene) { return none }
  if @deals.strikes(edit rng) {
    for good, amount in scene.supply {
      for _ in 0..min(amount, 12) { shares[rng.below(shares.size)][good] += 1 }
    }
  }

  if @errs.strikes(edit rng) {
    (at, good) = (rng.below(shares.size), rng.below(scene.supply.size))
    match rng.below(4) {
      0 => shares[at][good] += scene.supply[good] + 1 - shares.sum(share => share[good])
      1 => shares[at][good] = -1
      2 => _ = shares.remove(at)
      else => shares.push(scene.supply.map(_ => 0))
    }
  }

  shares
}

fn mixed(key: Int, number: Int) -> Int { key *% 1_000_003 +% number }

fn Frequency.strikes(self, edit rng: random.Rng) -> Bool { @one_in > 0 and rng.below(@one_in) == 0 }

// Both too little and too much are bad, so a false request would give different values.
pub fn World.worth(self, who: Claimant<Numbers>, share: Numbers) -> Int {
  range(0, share.size).sum(good => {
    ideal = match @kind {
      :amounts => who.request.get(good) else 0
      :ranking => who.request.find(good).map(rank => 3 - rank) else 0
    }

    -(share[good] - ideal).abs()
  })
}

// Returns none if the rule refuses, or its shares are impossible.
pub fn World.outcome(self, scene: Scene) -> List<Numbers>? {
  shares = try @shares(scene)
  if shares.size != scene.claimants.size { return none }
  for good, amount in scene.supply {
    if shares.any(share => share[good] < 0) or shares.sum(share => share[good]) > amount {
      return none
    }
  }

  shares
}

pub fn World.possible_shares(self, scene: Scene) -> List<Numbers> {
  @outcome(scene) else panic("only possible shares are evidence")
}

// Includes the share of a twin.
pub fn World.share_of(self, name: Str, scene: Scene) -> Numbers {
  var total = scene.supply.map(_ => 0)
  for at, share in @possible_shares(scene) {
    if not scene.claimants[at].name.starts_with(name) { continue }
    for good, amount in share { total[good] += amount }
  }

  total
}

pub fn World.value_in(self, who: Claimant<Numbers>, scene: Scene) -> Int {
  @worth(who, @share_of(who.name, scene))
}

pub fn World.allowance_for(self, property: Property) -> Int {
  match property {
    :no_envy => @allowances.envy
    :no_favoritism => @allowances.tie_breaking
    :no_gain_from_lying => @allowances.lying
    :no_gain_from_splitting => @allowances.splitting
    :no_loss_from_departure => @allowances.departure
    :no_loss_from_more => @allowances.more_supply
  }
}

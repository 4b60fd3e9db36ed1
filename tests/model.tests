// Compares probes of erratic rules with plain definitions of the properties. The definitions find
// claimants by name, and share no code with the package. A witness sees every situation that the
// rule is given, so the scorecard is held against what really happened.

import paradoxes {
  Allowances, Bundle, Claimant, Example, Impossible, Magnitude, Options, Property, Ranking, Reading,
  Request, Scorecard, Situation, Verdict, WorstCase, probe,
}
import /src/goods { Goods }
import ./helpers/erratic { Scene, World }
import ./helpers/plain {
  Numbered, Numbers, bundle_size, largest_losses, permutations, range, tried_supplies,
}
import ./helpers/rules { Refused }

port Witness {
  saw(scene: Scene) pure
}

type Onlooker {}

Onlooker is Witness {
  fn saw(self, _scene: Scene) {}
}

with Witness = Onlooker {}

fn one_good(seed: Int) -> World { World(seed, :amounts, 1) }
fn bundles(seed: Int) -> World { World(seed, :amounts, bundle_size) }
fn rankings(seed: Int) -> World { World(seed, :ranking, bundle_size) }

test "a probe reports just what its trials met, and every example is real" (seed: u32) {
  set_time_limit(120s)
  expect_agreement<Int, Int>(one_good(seed))
  expect_agreement<Bundle, Bundle>(bundles(seed))
  expect_agreement<Bundle, Ranking>(rankings(seed))
}

// A quick run tries only a few generated seeds, so these are always tried.
test "the same holds in many worlds of one good" {
  expect_agreement<Int, Int>(one_good(each(0..150)))
}

test "the same holds in many worlds of bundles" {
  expect_agreement<Bundle, Bundle>(bundles(each(0..50)))
}

test "the same holds in a world with a good that no bundle asks for" {
  expect_agreement<Bundle, Bundle>(bundles(2_791_995_641))
}

test "the same holds in many worlds of rankings" {
  expect_agreement<Bundle, Ranking>(rankings(each(0..50)))
}

test "those worlds break each property, and let it survive with trials skipped" {
  expect_variety<Int, Int>(range(0, 150).map(one_good))
  expect_variety<Bundle, Bundle>(range(0, 50).map(bundles))
  expect_variety<Bundle, Ranking>(range(0, 50).map(rankings))
}

test "measuring reports just the sizes that the trials show, and changes no verdict" (seed: u32) {
  set_time_limit(180s)
  match seed % 3 {
    0 => expect_measurements<Int, Int>(one_good(seed))
    1 => expect_measurements<Bundle, Bundle>(bundles(seed))
    else => expect_measurements<Bundle, Ranking>(rankings(seed))
  }
}

test "measuring does so in many worlds of one good" {
  expect_measurements<Int, Int>(one_good(each(0..150)))
}

test "measuring does so in many worlds of bundles and rankings" {
  seed = each(0..30)
  expect_measurements<Bundle, Bundle>(bundles(seed))
  expect_measurements<Bundle, Ranking>(rankings(seed))
}

test "if needs are looked up by name, whoever envies or lies starts from the truth" (seed: u32) {
  expect_true_starts(seed, _ => true)
}

test "that holds whichever others are valued by their requests" (seed: u32, is_known: [Bool; 8]) {
  expect_true_starts(seed, at => is_known[at])
}

test "it holds in many worlds where just one is valued by their request" {
  (seed, other) = (each(0..60), each(0..2))
  expect_true_starts(seed, at => at != other)
}

// `is_known` says whether the needs of the claimant at a position are looked up by name.
fn expect_true_starts(seed: Int, is_known: fn(Int) -> Bool) {
  expect_true_start<Int, Int>(one_good(seed), is_known)
  expect_true_start<Bundle, Bundle>(bundles(seed), is_known)
  expect_true_start<Bundle, Ranking>(rankings(seed), is_known)
}

fn expect_true_start<G: Goods + Numbered, R: Request + Numbered>(
  world: World,
  is_known: fn(Int) -> Bool,
) {
  claimants = world.samples[0].claimants
  known = range(0, claimants.size).filter(is_known).map(at => claimants[at])
  truths = Map.of(known, who => (who.name, who))
  card = probe(
    situation => {
      shares = world.shares(scene_of(situation)) else fail Refused {}
      shares.map(share => G.of_numbers(share))
    },
    [situation_of<G, R>(world, world.samples[0])],
    (who, share) => {
      if claimants.all(each => each.name != who.name) { panic("a stranger") }
      world.worth(truths.get(who.name) else plain_claimant(who), share.numbers())
    },
    Options { properties: [:no_envy, :no_gain_from_lying], shrink_effort: 300 },
  )

  for finding in card.findings {
    :broken(example) = finding.verdict else continue
    who = plain_claimant(example.before.situation.claimants[example.subject])
    if truths.get(who.name) is some(truth) { expect who == truth }
  }
}

fn expect_variety<G: Goods + Numbered, R: Request + Numbered>(worlds: [World]) {
  expect worlds.any(world => world.samples.any(sample => sample.claimants.size > 6))
  findings = worlds.flat_map(world => {
    options = Options { allowances: world.allowances, shrink_effort: 0 }
    probe_world<G, R>(world, options, _ => {}).findings
  })

  for property in Property.all {
    its = findings.filter(finding => finding.property == property)
    expect its.any(finding => finding.verdict is :broken(_))
    expect its.any(
      finding => finding.verdict is :survived(_) and (finding.skipped > 0 or property == :no_envy)
    )
  }
}

fn expect_agreement<G: Goods + Numbered, R: Request + Numbered>(world: World) {
  var options = Options { allowances: world.allowances, shrink_effort: 0 }
  (whole, _) = witnessed_probe<G, R>(world, options)
  expect whole.findings.map(finding => finding.property) == Property.all

  for at, property in Property.all {
    options.properties = [property]
    options.shrink_effort = 0
    (card, asked) = witnessed_probe<G, R>(world, options)
    expect asked[..world.samples.size] == world.samples
    expect_trials(world, card, asked[world.samples.size..])

    // Neither the other properties nor shrinking make a difference to the trials.
    options.shrink_effort = 300
    (shrunk, _) = witnessed_probe<G, R>(world, options)
    for finding in [whole.findings[at], shrunk.findings[0]] {
      expect finding.skipped == card.findings[0].skipped
      expect trial_count(finding.verdict) == trial_count(card.findings[0].verdict)
    }
  }
}

const most = Int.max_value()

const any_size = Allowances {
  tie_breaking: most,
  envy: most,
  lying: most,
  splitting: most,
  departure: most,
  more_supply: most,
}

fn expect_measurements<G: Goods + Numbered + Equal, R: Request + Numbered + Equal>(world: World) {
  for property in Property.all {
    // With every size excused, an unmeasured probe asks the rule about all the trials and no more.
    var options = Options { properties: [property], allowances: any_size, shrink_effort: 0 }
    (_, all_trials) = witnessed_probe<G, R>(world, options)
    expected = plain_readings(world, property, all_trials[world.samples.size..])

    options.allowances = world.allowances
    options.measure = true
    (card, asked) = witnessed_probe<G, R>(world, options)
    measured = card.findings[0].measurement else panic("the probe was measuring")
    expect measured.samples == expected
    expect card.findings[0].skipped
      == asked[world.samples.size..].count(scene => world.outcome(scene) is none)

    // Each trial is run once, apart from two each for the first example and the worst case.
    expect Set.of(asked) == Set.of(all_trials) and asked.size <= all_trials.size + 4

    sizes = expected.flat_map(reading => reading.sizes else [])
    beyond = sizes.count(size => size > world.allowance_for(property))
    expect (card.verdict(property) is :broken(_)) == (beyond > 0)
    expect measured.beyond_allowance() == beyond and measured.claimants() == sizes.size
    expect measured.largest() == sizes.max()
    expect (measured.worst is none) == sizes.all(size => size == 0)
    if measured.worst is some(worst) { expect_worst(world, property, expected, worst) }

    options.shrink_effort = 300
    (shrunk, _) = witnessed_probe<G, R>(world, options)
    expect shrunk.findings[0].measurement == measured
    options.measure = false
    expect probe_world<G, R>(world, options, _ => {}).verdict(property) == shrunk.verdict(property)
  }
}

fn plain_readings(world: World, property: Property, asked: [Scene]) -> List<Reading> {
  var readings = List<Reading>(), made = 0
  for sample in world.samples {
    if world.outcome(sample) is none {
      readings.push(Reading { judged: 0, skipped: 0, sizes: none })
      continue
    }

    size = sample.claimants.size
    shuffles = if property == :no_favoritism and size > 6 { 500 } else { 0 }
    trials = asked[made..made + promised_trials(world, property, sample).size + shuffles]
    made += trials.size
    skipped = trials.count(trial => world.outcome(trial) is none)
    judged = if property == :no_envy { size * (size - 1) } else { trials.size - skipped }
    sizes = largest_sizes(world, property, sample, trials).map(largest => Magnitude(largest))
    readings.push(Reading { judged, skipped, sizes: if judged > 0 { sizes } else { none } })
  }

  expect made == asked.size
  readings
}

fn expect_worst<G: Goods + Numbered, R: Request + Numbered>(
  world: World,
  property: Property,
  readings: [Reading],
  worst: WorstCase<G, R>,
) {
  for at, reading in readings {
    for claimant, size in reading.sizes else [] {
      expect size <= worst.size
      expect (at, claimant) >= (worst.sample, worst.claimant) or size < worst.size
    }
  }

  example = worst.example
  expect_real(World { ..world, allowances: Allowances {} }, property, example)
  (sample, before) = (world.samples[worst.sample], scene_of(example.before.situation))
  expect match property {
    :no_favoritism => is_reordering(sample, before)
    :no_loss_from_more => before.claimants == sample.claimants
    else => before == sample
  }

  effect = example.effects[example.subject]
  expect effect.name == sample.claimants[worst.claimant].name
  expect effect.after is some(after) and (after.value - effect.before.value).abs() == worst.size
  expect readings[worst.sample].sizes?.get(worst.claimant) == worst.size
}

fn trial_count<G: Goods, R>(verdict: Verdict<G, R>) -> Int? {
  match verdict {
    :survived(trials) => trials
    :untested => 0
    :broken(_) => none
  }
}

fn probe_world<G: Goods + Numbered, R: Request + Numbered>(
  world: World,
  options: Options,
  watch: pure fn(Scene),
) -> Scorecard<G, R> {
  probe(
    situation => {
      scene = scene_of(situation)
      watch(scene)
      shares = world.shares(scene) else fail Refused {}
      shares.map(share => G.of_numbers(share))
    },
    world.samples.map(sample => situation_of<G, R>(world, sample)),
    (who, share) => world.worth(plain_claimant(who), share.numbers()),
    options,
    world.extra_supplies.map(extra => G.of_numbers(extra).without_zeros(range(0, extra.size))),
  )
}

// Checks what holds of every scorecard, and also returns the situations that the rule was given.
fn witnessed_probe<G: Goods + Numbered, R: Request + Numbered>(
  world: World,
  options: Options,
) -> (Scorecard<G, R>, List<Scene>) {
  earlier = Witness.saw.calls.size
  card = probe_world<G, R>(world, options, Witness.saw)
  asked = Witness.saw.calls[earlier..].map(call => call.args.scene)
  expect asked.all(scene => is_well_formed(world, scene))

  answered = asked.filter(scene => world.shares(scene) is not none)
  all_are_possible = answered.all(scene => world.outcome(scene) is not none)
  expect (card.impossible is none) == all_are_possible
  if card.impossible is some(impossible) { expect_real_flaw(world, impossible) }
  expect card.allocations == answered.size
  expect card.passed()
    == (all_are_possible
      and card.findings.all(finding => (trial_count(finding.verdict) else 0) > 0))

  for finding in card.findings {
    :broken(example) = finding.verdict else continue
    expect_real(world, finding.property, example)

    // The requests that an example takes to be true are a sample's, unless they've been shrunk.
    claimants = scene_of(example.before.situation).claimants
    expect options.shrink_effort > 0
      or world.samples.any(sample => claimants.all(who => sample.claimants.has(who)))
  }

  (card, asked)
}

// Given all that the rule was asked after the samples, checks the verdict on one property.
fn expect_trials<G: Goods, R>(world: World, card: Scorecard<G, R>, asked: [Scene]) {
  finding = card.findings[0]
  expect finding.skipped == asked.count(scene => world.outcome(scene) is none)
  reported = trial_count(finding.verdict) else return

  var made = 0, looks = 0
  for sample in world.samples {
    if world.outcome(sample) is none { continue }

    size = sample.claimants.size
    promised = promised_trials(world, finding.property, sample)
    shuffles = if finding.property == :no_favoritism and size > 6 { 500 } else { 0 }
    trials = asked[made..made + promised.size + shuffles]
    made += trials.size
    looks += size * (size - 1)
    expect Set.of(trials).size == trials.size and not trials.has(sample)
    expect Set.of(trials).has_all(Set.of(promised))
    expect shuffles == 0 or trials.all(trial => is_reordering(sample, trial))
    expect largest_sizes(world, finding.property, sample, trials)
      .all(largest => largest <= world.allowance_for(finding.property))
  }

  expect made == asked.size
  expect reported == if finding.property == :no_envy { looks } else { made - finding.skipped }
}

// The situations that README.md promises to try, apart from shuffles.
fn promised_trials(world: World, property: Property, sample: Scene) -> List<Scene> {
  var trials = List<Scene>()
  for who in sample.claimants {
    others = without(who.name, sample)
    match property {
      :no_gain_from_lying => for lie in world.lies_of(who, sample) {
        trials.push(replacing(who, [Claimant { ..who, request: lie }], sample))
      }
      :no_gain_from_splitting => for (first, second) in world.kind.splits(who.request) {
        trials.push(replacing(who, twins(who, first, second), sample))
      }
      :no_loss_from_departure => if not others.claimants.is_empty() { trials.push(others) }
      :no_envy | :no_favoritism | :no_loss_from_more => {}
    }
  }

  if property == :no_favoritism {
    for claimants in promised_orders(sample.claimants) {
      trials.push(Scene { ..sample, claimants })
    }
  } else if property == :no_loss_from_more {
    for supply in tried_supplies(sample.supply, world.extra_supplies) {
      trials.push(Scene { ..sample, supply })
    }
  }

  trials
}

fn World.lies_of(self, who: Claimant<Numbers>, scene: Scene) -> List<Numbers> {
  var rivals = without(who.name, scene).claimants.map(rival => rival.request)

  // Any good of the supply may be added to a ranking, just as if a rival wanted it.
  if @kind == :ranking { rivals.push(range(0, scene.supply.size)) }
  @kind.lies(who.request, rivals)
}

fn promised_orders(given: [Claimant<Numbers>]) -> List<List<Claimant<Numbers>>> {
  if given.size <= 6 { return permutations(given).filter(order => order != given) }

  var orders: List<List<Claimant<Numbers>>> = [given.reversed()]
  for at in 1..given.size {
    orders.push(given[at..] + given[..at])
    orders.push(given[..at - 1] + [given[at], given[at - 1]] + given[at + 1..])
  }

  orders
}

// Each claimant's largest size in the trials of a sample that can be judged.
fn largest_sizes(world: World, property: Property, sample: Scene, trials: [Scene]) -> Numbers {
  judged = trials.filter(trial => world.outcome(trial) is not none)
  if property == :no_loss_from_more {
    supplies = [sample.supply].list() + judged.map(trial => trial.supply)
    return largest_losses(supplies, supply => {
      sample.claimants.map(who => world.value_in(who, Scene { ..sample, supply }))
    })
  }

  sample.claimants.map(who => {
    // A lie or a split only counts for whoever made it, and a departure for those who stayed.
    counted = judged.filter(trial => match property {
      :no_gain_from_lying | :no_gain_from_splitting => not trial.claimants.has(who)
      else => trial.claimants.has(who)
    })

    own = world.value_in(who, sample)
    values = if property == :no_envy {
      world.possible_shares(sample).map(share => world.worth(who, share))
    } else {
      [own].list() + counted.map(trial => world.value_in(who, trial))
    }

    (low, high) = (values.min() else never, values.max() else never)
    match property {
      :no_favoritism => high - low
      :no_loss_from_departure => own - low
      else => high - own
    }
  })
}

fn World.value_in(self, who: Claimant<Numbers>, scene: Scene) -> Int {
  @worth(who, @share_of(who.name, scene))
}

fn World.allowance_for(self, property: Property) -> Int {
  match property {
    :no_envy => @allowances.envy
    :no_favoritism => @allowances.tie_breaking
    :no_gain_from_lying => @allowances.lying
    :no_gain_from_splitting => @allowances.splitting
    :no_loss_from_departure => @allowances.departure
    :no_loss_from_more => @allowances.more_supply
  }
}

// Whether going from one situation to the other breaks the property, for this claimant of the
// first.
fn World.breaks(
  self,
  property: Property,
  who: Claimant<Numbers>,
  before: Scene,
  after: Scene,
) -> Bool {
  own = @worth(who, @share_of(who.name, before))
  gain = @worth(who, @share_of(who.name, after)) - own
  parts = after.claimants.filter(claimant => claimant.name.starts_with(who.name))
  only_they_changed = after == replacing(who, parts, before)
  match property {
    :no_envy => before == after
      and @possible_shares(before).any(share => @worth(who, share) > own + @allowances.envy)
    :no_favoritism => is_reordering(before, after) and gain.abs() > @allowances.tie_breaking
    :no_gain_from_lying => only_they_changed
      and parts is [liar]
      and @lies_of(who, before).has(liar.request)
      and gain > @allowances.lying
    :no_gain_from_splitting => only_they_changed
      and parts is [first, second]
      and @kind.splits(who.request).has((first.request, second.request))
      and gain > @allowances.splitting
    :no_loss_from_departure => parts.size == 1
      and before.claimants.any(leaver => after == without(leaver.name, before))
      and -gain > @allowances.departure
    :no_loss_from_more => after.claimants == before.claimants
      and after.supply != before.supply
      and range(0, after.supply.size).all(good => after.supply[good] >= before.supply[good])
      and -gain > @allowances.more_supply
  }
}

fn expect_real<G: Goods + Numbered, R: Request + Numbered>(
  world: World,
  property: Property,
  example: Example<G, R>,
) {
  (before, after) = (scene_of(example.before.situation), scene_of(example.after.situation))
  expect world.outcome(before) == example.before.shares.map(share => share.numbers())
  expect world.outcome(after) == example.after.shares.map(share => share.numbers())
  expect world.breaks(property, before.claimants[example.subject], before, after)

  // The change that the example names is the one that was made.
  claimants = before.claimants
  expect match example.change {
    :compare(at, _) => at == example.subject
    :reorder(positions) => positions.map(at => after.claimants[at]) == claimants
    :enlarge(supply) => supply.numbers() == after.supply
    :leave(at) => after == without(claimants[at].name, before)
    :split(at, first, second) => after
      == replacing(claimants[at], twins(claimants[at], first.numbers(), second.numbers()), before)
    :lie(at, lie) => at == example.subject and after.claimants[at].request == lie.numbers()
  }

  expect example.effects.size == claimants.size
  for at, who in claimants {
    effect = example.effects[at]
    expect effect.name == who.name
    expect effect.before.share.numbers() == world.share_of(who.name, before)
    expect effect.before.value == world.worth(who, effect.before.share.numbers())
    expect (effect.after is none) == after.claimants.all(claimant => claimant.name != who.name)

    holding = effect.after else continue
    holder = if example.change is :compare(envious, envied) and at == envious { envied } else { at }
    expect holding.share.numbers() == world.share_of(claimants[holder].name, after)
    expect holding.value == world.worth(who, holding.share.numbers())
  }
}

fn expect_real_flaw<G: Goods + Numbered, R: Request + Numbered>(
  world: World,
  impossible: Impossible<G, R>,
) {
  scene = scene_of(impossible.situation)
  shares = impossible.shares.map(share => share.numbers())
  expect world.shares(scene) == shares
  expect match impossible.flaw {
    :wrong_count => shares.size != scene.claimants.size
    :negative(at) => shares[at].any(amount => amount < 0)
    :overdrawn(name) => {
      good = if scene.supply.size == 1 { 0 } else { Ranking([name]).numbers()[0] }
      shares.sum(share => share[good]) > scene.supply[good]
    }
  }
}

// Returns none if the rule refuses, or its shares are impossible.
fn World.outcome(self, scene: Scene) -> List<Numbers>? {
  shares = try @shares(scene)
  if shares.size != scene.claimants.size { return none }
  for good, amount in scene.supply {
    if shares.any(share => share[good] < 0) or shares.sum(share => share[good]) > amount {
      return none
    }
  }

  shares
}

fn World.possible_shares(self, scene: Scene) -> List<Numbers> {
  @outcome(scene) else panic("only possible shares are evidence")
}

// Includes the share of a twin.
fn World.share_of(self, name: Str, scene: Scene) -> Numbers {
  var total = scene.supply.map(_ => 0)
  for at, share in @possible_shares(scene) {
    if not scene.claimants[at].name.starts_with(name) { continue }
    for good, amount in share { total[good] += amount }
  }

  total
}

// Whether the situation would be accepted as a sample.
fn is_well_formed(world: World, scene: Scene) -> Bool {
  names = scene.claimants.map(claimant => claimant.name)
  not names.is_empty()
    and Set.of(names).size == names.size
    and scene.supply.all(amount => amount >= 0)
    and scene.claimants.all(claimant => match world.kind {
      :amounts => claimant.request.all(amount => amount >= 0)
      :ranking => Set.of(claimant.request).size == claimant.request.size
    })
}

fn is_reordering(before: Scene, after: Scene) -> Bool {
  after.supply == before.supply
    and after.claimants.size == before.claimants.size
    and before.claimants.all(claimant => after.claimants.has(claimant))
}

fn replacing(who: Claimant<Numbers>, others: [Claimant<Numbers>], scene: Scene) -> Scene {
  claimants = scene.claimants.flat_map(each => if each == who { copy others } else { [each] })
  Scene { ..scene, claimants }
}

fn without(name: Str, scene: Scene) -> Scene {
  Scene { ..scene, claimants: scene.claimants.filter(claimant => claimant.name != name) }
}

fn twins(who: Claimant<Numbers>, first: Numbers, second: Numbers) -> List<Claimant<Numbers>> {
  [Claimant { ..who, request: first }, Claimant { name: "{who.name}'s twin", request: second }]
}

fn plain_claimant<R: Numbered>(who: Claimant<R>) -> Claimant<Numbers> {
  Claimant { name: who.name, request: who.request.numbers() }
}

fn scene_of<G: Numbered, R: Numbered>(situation: Situation<G, R>) -> Scene {
  claimants = situation.claimants.map(who => plain_claimant(who))
  Scene { supply: situation.supply.numbers(), claimants }
}

// In half of the worlds, a request only names what it wants, and the supply doesn't name a wanted
// good that it has none of. That mustn't make a difference to the trials.
fn situation_of<G: Numbered + Owned, R: Numbered + Owned>(
  world: World,
  scene: Scene,
) -> Situation<G, R> {
  optional = range(0, if world.seed % 2 == 1 { scene.supply.size } else { 0 })
  wanted = optional.filter(good => scene.claimants.any(who => world.kind.wants(who.request, good)))
  Situation {
    supply: G.of_numbers(scene.supply).without_zeros(wanted),
    claimants: scene.claimants.map(who => Claimant {
      name: who.name,
      request: R.of_numbers(who.request).without_zeros(optional),
    }),
  }
}

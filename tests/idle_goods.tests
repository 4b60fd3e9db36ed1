// Goods that play no part in a paradox leave its example.

import paradoxes {
  Bundle, Claimant, Example, Options, Property, Ranking, Request, Situation, probe,
}
import random
import ./helpers/clusters { runs, whole_jobs }
import ./helpers/conversions { Numbered, Padded }
import ./helpers/erratic { Scene, World }
import ./helpers/options { only }
import ./helpers/plain_properties { is_unexcused }
import ./helpers/quotas { alike, amount_used, daily, days, days_in, in_proportion }
import ./helpers/rosters { best_shift, first_choices_first }
import ./helpers/rules { Refused }

test "a lie about one of 90 goods is shown without the others" {
  options = only(:no_gain_from_lying)
  card = probe(in_proportion, [alike(daily(90, 60), 30, daily(90, 4))], amount_used, options)
  :broken(example) = card.findings[0].verdict else panic("asking for more pays")
  expect example.effects.size <= 3 and days_in("{example}").size == 1
}

test "a false first choice among 90 shifts is shown with a few of them" {
  sample = Situation(daily(90, 1), [
    ("Ann", Ranking { goods: days(90) }),
    ("Bo", Ranking { goods: days(90) }),
    ("Cy", Ranking { goods: days(2).reversed() + days(90)[2..] }),
  ])

  card = probe(first_choices_first, [sample], best_shift, only(:no_gain_from_lying))
  :broken(example) = card.findings[0].verdict else panic("Bo gains by putting d2 first")
  expect example.effects.size <= 3 and 1 <= days_in("{example}").size <= 4
}

test "whoever lies keeps their whole request if the valuation ignores it, and only they do" {
  card = probe(
    in_proportion,
    [alike(daily(40, 6), 3, daily(40, 4))],
    (_, share) => share.amounts.map((_, amount) => min(amount, 4)).sum(),
    only(:no_gain_from_lying),
  )

  :broken(example) = card.findings[0].verdict else panic("asking for more pays")
  :lie(liar, lie) = example.change else panic("it's a lie")
  start = example.before.situation
  expect start.claimants[liar].request == daily(40, 4)
  expect days(40).count(day => lie.amount(day) != 4) == 1
  expect start.claimants.count(team => team.request.amounts.size > 1) == 1

  // The supply still names all that the liar asks for.
  expect start.supply.goods().size == 1 and start.supply.amounts.size == 40
}

test "goods leave the request of a job that needs all of it, unless that's looked up by name" {
  (is_by_name, needs) = (each(false, true), daily(12, 1))
  card = probe(
    whole_jobs,
    [alike(needs, 2, needs)],
    (job, share) => runs(if is_by_name { Claimant { ..job, request: needs } } else { job }, share),
    only(:no_envy),
  )

  :broken(example) = card.findings[0].verdict else panic("only the first job runs")
  request = example.before.situation.claimants[example.subject].request
  expect if is_by_name { request == needs } else { days_in("{example}").size == 1 }
}

test "just the goods that a paradox needs stay, however many and wherever they are" {
  needed: List<Text> = ["d2", "d11", "d12", "d30", "d45", "d46", "d61", "d77", "d90"]
  card = probe(
    quotas => {
      is_cut = quotas.supply.amount("d2") > 1 and needed.all(day => quotas.supply.amount(day) > 0)
      [if is_cut { Bundle {} } else { quotas.supply }]
    },
    [alike(daily(90, 1), 1, daily(90, 1))],
    amount_used,
    only(:no_loss_from_more, effort: 300),
  )

  :broken(example) = card.findings[0].verdict else panic("a second d2 costs everything")
  expect example.before.situation.supply.amounts.keys() == needed
  expect days_in("{example}") == Set.of(needed)
}

test "with no effort, no good leaves" {
  sample = alike(daily(8, 6), 3, daily(8, 4))
  card = probe(in_proportion, [sample], amount_used, only(:no_gain_from_lying, effort: 0))
  expect card.findings[0].verdict is :broken(example) and example.before.situation == sample
}

// It's only valid with at least two days.
data Availability { days: List<Text> }

Availability is Request {
  fn misstatements(self, _rivals: [Availability]) -> List<Availability> { [] }
  fn splits(self) -> List<(Availability, Availability)> { [] }
  fn is_valid(self) -> Bool { @days.size >= 2 }
  fn named_goods(self) -> List<Text> { @days }

  fn without_goods(self, goods: Set<Text>) -> Availability {
    Availability { days: @days.filter(day => not goods.has(day)) }
  }
}

test "goods leave a request of the user's own for as long as it stays valid" {
  card = probe(
    week => {
      if not week.claimants.all(who => who.request.is_valid()) { panic("a request isn't valid") }
      [week.supply, Bundle {}]
    },
    [alike(daily(40, 1), 2, Availability { days: days(40) })],
    (_, share) => share.goods().size,
    only(:no_favoritism),
  )

  :broken(example) = card.findings[0].verdict else panic("the first gets everything")
  expect example.before.situation.claimants.all(who => who.request.days.size == 2)
}

test "goods that a rule never looks at leave every example, and it stays real" (seed: u32) {
  set_time_limit(120s)
  expect_no_idle_goods<Bundle>(World(seed, :amounts, 3))
  expect_no_idle_goods<Ranking>(World(seed, :ranking, 3))
}

test "the same holds in many worlds" {
  seed = each(0..50)
  expect_no_idle_goods<Bundle>(World(seed, :amounts, 3))
  expect_no_idle_goods<Ranking>(World(seed, :ranking, 3))
}

fn expect_no_idle_goods<R: Padded + Equal>(world: World) {
  var rng = random.new(world.seed)
  (scene, count) = (world.samples[0], rng.between(4, 34))
  sample = Situation {
    supply: Bundle.of_numbers(scene.supply).with_days(count, edit rng),
    claimants: scene.claimants.map(who => Claimant {
      name: who.name,
      request: R.of_numbers(who.request).with_days(count, edit rng),
    }),
  }

  card = probe(
    situation => shares_in(world, situation) else fail Refused {},
    [sample],
    (who, share) => worth_in(world, who, share),
    Options { allowances: world.allowances, shrink_effort: 300 },
  )

  if card.impossible is some(found) {
    parts = parts_of(found.situation)
    expect lone_days(found.situation).has_all(days_in(parts.join(" ")))
    expect shares_in(world, found.situation) == found.shares
  }

  for finding in card.findings {
    :broken(example) = finding.verdict else continue
    expect_paradox(world, finding.property, example)
    var needed = lone_days(example.before.situation).union(lone_days(example.after.situation))
    if example.change is :split(at, kept, _) {
      needed.extend(example.before.situation.claimants[at].request.goods_dealt_in_turn(kept))
    }

    expect needed.has_all(days_in("{example}"))
  }
}

// Shrinking never empties a supply or a request, so a day stays if it's all that's left of one.
fn lone_days<R: Request>(situation: Situation<Bundle, R>) -> Set<Text> {
  days_in(parts_of(situation).filter(part => not part.has('+') and not part.has(',')).join(" "))
}

fn parts_of<R: Request>(situation: Situation<Bundle, R>) -> List<Text> {
  situation.claimants.map(who => "{who.request}") + ["{situation.supply}"]
}

// The model's `expect_real` can't be used, since it knows nothing of days.
fn expect_paradox<R: Padded + Equal>(
  world: World,
  property: Property,
  example: Example<Bundle, R>,
) {
  for outcome in [example.before, example.after] {
    expect shares_in(world, outcome.situation) == outcome.shares
  }

  who = example.before.situation.claimants[example.subject]
  if example.change is :split(_, first, second) { expect who.request.splits().has((first, second)) }

  effect = example.effects[example.subject]
  after = effect.after else panic("the subject stays")
  gain = worth_in(world, who, after.share) - worth_in(world, who, effect.before.share)
  expect is_unexcused(world, property, gain)
}

fn shares_in<R: Padded>(world: World, situation: Situation<Bundle, R>) -> List<Bundle>? {
  claimants =
    situation.claimants.map(who => Claimant { name: who.name, request: who.request.core() })
  shares = try world.shares(Scene { supply: situation.supply.core(), claimants })
  shares.map(share => Bundle.of_numbers(share))
}

// A shorter request changes every value, so nobody has to keep theirs.
fn worth_in<R: Padded>(world: World, who: Claimant<R>, share: Bundle) -> Int {
  plain = Claimant { name: who.name, request: who.request.core() }
  world.worth(plain, share.core()) + "{who.request}".size
}

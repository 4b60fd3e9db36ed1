// With more than 31 goods, fewer lies are tried, but no good is left out.

import paradoxes { Bundle, Options, Ranking, Request, Situation, probe }
import random
import /src/search
import ./days { alike, amount_used, daily, days, up_to_equal_parts }
import ./plain { Kind, Numbers, range }
import ./shifts { best_shift, pick_in_turn, volunteers_first }

const lying = Options { properties: [:no_gain_from_lying] }

fn trials_of_two_rankings(goods: Size) -> Int {
  sample = alike(daily(goods, 1), 2, Ranking { goods: days(goods) })
  :survived(trials) = probe(pick_in_turn, [sample], best_shift, lying).findings[0].verdict
    else panic("picking in turn is safe from lies")
  trials
}

expect trials_of_two_rankings(31) == 1_920
expect trials_of_two_rankings(60) <= 2 * 40 * 60

test "two rankings of a year get at most 40 lies for each day" {
  set_time_limit(120s)
  expect trials_of_two_rankings(365) <= 29_200
}

test "so do 30 bundles of a quarter" {
  set_time_limit(300s)
  card = probe(up_to_equal_parts, [alike(daily(90, 60), 30, daily(90, 4))], amount_used, lying)
  expect card.findings[0].verdict is :survived(trials) and trials <= 108_000
}

test "bundles of many goods get at most 40 lies for each" {
  sample = alike(daily(32, 4), 2, daily(32, 4))
  card = probe(up_to_equal_parts, [sample], amount_used, lying)
  expect card.findings[0].verdict is :survived(trials) and trials <= 2 * 40 * 32
}

test "a lie is found about any one of many goods that nobody wants" {
  day = "d{each(3..=90)}"
  sample = Situation(daily(90, 1), [("Ann", Ranking(["d1", "d2"])), ("Bo", Ranking(["d1", "d2"]))])
  card = probe(week => volunteers_first(week, day), [sample], best_shift, lying)
  :broken(example) = card.findings[0].verdict else panic("volunteering pays")
  expect example.change is :lie(1, lie) and lie.goods.has(day)
}

test "a ranking keeps every lie up to 31 goods, and beyond that those promised" (seed: u32) {
  var rng = random.new(seed)
  count = [31, 32, 50][rng.below(3)]
  (supplied, truth, rival) = who_names_what(edit rng, count)
  names = days(count)
  sample = Situation(bundle_of(supplied, names, _ => 1), [
    ("Ann", Ranking { goods: truth.map(at => names[at]) }),
    ("Bo", Ranking { goods: rival.map(at => names[at]) }),
  ])

  tried = first_claimants_lies(sample).map(lie => lie.goods.map(day => position_of(day)))
  expect_allowed(tried, Kind.ranking.lies(truth, [range(0, count)]), count)
  for good in 0..count {
    rest = truth.filter(other => other != good)
    var promised: List<Numbers> = [[good].list() + rest, rest + [good]]
    if truth.find(good) is some(at) {
      promised.append([rest, truth[..at + 1]])
      if at < rest.size { promised.push(rest[..at + 1] + [good] + rest[at + 1..]) }
    }

    expect promised.all(lie => lie == truth or lie.is_empty() or tried.has(lie))
  }
}

test "a bundle keeps every lie up to 31 goods, and beyond that those promised" (seed: u32) {
  var rng = random.new(seed)
  count = rng.between(31, 33)
  (supplied, own, wanted) = who_names_what(edit rng, count)
  (names, most) = (days(count), if rng.below(2) == 0 { 3 } else { 100 })
  sample = Situation(
    bundle_of(supplied, names, _ => rng.below(3)),
    ["A", "B", "C", "D", "E"].map(
      name => (name, bundle_of(if name == "A" { own } else { wanted }, names, _ => rng.below(most)))
    ),
  )

  requests = sample.claimants.map(who => names.map(day => who.request.amount(day)))
  truth = requests[0]
  tried = first_claimants_lies(sample).map(lie => names.map(day => lie.amount(day)))
  every_lie = Kind.amounts.lies(truth, requests[1..])
  expect_allowed(tried, every_lie, count)

  // Only moves may be left out, and they're the lies that keep the total.
  expect Set.of(tried).has_all(Set.of(every_lie.filter(lie => lie.sum() != truth.sum())))
  moves = tried.filter(lie => lie.sum() == truth.sum())
  for good, amount in truth {
    expect amount == truth.sum() or moves.any(lie => lie[good] > amount)
  }
}

fn expect_allowed(tried: [Numbers], every_lie: [Numbers], goods: Size) {
  expect Set.of(tried).size == tried.size and Set.of(every_lie).has_all(Set.of(tried))
  expect if goods <= 31 { tried.size == every_lie.size } else { tried.size <= 40 * goods }
}

// Returns the goods that the supply, a claimant and their rivals name. Each may name none, a few or
// all of them, and someone names every good.
fn who_names_what(edit rng: random.Rng, count: Size) -> (Numbers, Numbers, Numbers) {
  (own, wanted) = (some_goods(edit rng, count), some_goods(edit rng, count))
  supplied = range(0, count).filter(good => not (own + wanted).has(good) or rng.below(2) == 0)
  (supplied, own, wanted)
}

fn some_goods(edit rng: random.Rng, count: Size) -> Numbers {
  var goods = range(0, count)
  rng.shuffle(edit goods)
  goods.first_items([rng.below(7), rng.below(count), count][rng.below(3)])
}

fn bundle_of(goods: Numbers, names: [Text], amount: fn(Int) -> Int) -> Bundle {
  Bundle { amounts: Map.of(goods, at => (names[at], amount(at))) }
}

fn position_of(day: Str) -> Int { (day[1..].to_int() else panic("it isn't a day")) - 1 }

fn first_claimants_lies<R: Request>(sample: Situation<Bundle, R>) -> List<R> {
  search.lies(0, sample).filter_map(change => if change is :lie(0, lie) { lie } else { none })
}

data Wishes { ranking: Ranking }

Wishes is Request {
  fn misstatements(self, rivals: [Wishes]) -> List<Wishes> {
    @ranking.misstatements(rivals.map(rival => rival.ranking)).map(ranking => Wishes { ranking })
  }

  fn splits(self) -> List<(Wishes, Wishes)> { [] }
  fn named_goods(self) -> List<Text> { @ranking.named_goods() }

  fn also_asking_for(self, good: Str) -> List<Wishes> {
    @ranking.also_asking_for(good).map(ranking => Wishes { ranking })
  }
}

test "a request of the user's own gets every lie that it offers, even by way of a ranking" {
  sample = alike(daily(61, 1), 1, Wishes { ranking: Ranking { goods: days(60) } })
  card = probe(_ => [Bundle {}], [sample], (_, _) => 0, lying)
  offered = Kind.ranking.lies(range(0, 60), [[60]])
  expect card.findings[0].verdict is :survived(trials) and trials == offered.size
}

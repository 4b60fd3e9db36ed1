// Which lies are tried, on either side of the limit for many goods.

import random
import /tests/helpers/quotas { days }
import /tests/helpers/plain { Kind, Numbers, range }
import ./bundle { Bundle }
import ./ranking { Ranking }

test "a ranking keeps every lie up to 31 goods, and beyond that those promised" (seed: u32) {
  var rng = random.new(seed)
  count = [31, 32, 50][rng.below(3)]
  (supplied, truth, rival) = who_names_what(edit rng, count)
  names = days(count)
  sample = Situation(bundle_of(supplied, names, _ => 1), [
    ("Ann", Ranking { goods: truth.map(at => names[at]) }),
    ("Bo", Ranking { goods: rival.map(at => names[at]) }),
  ])

  tried = first_claimants_lies(sample).map(lie => lie.goods.map(day => position_of(day)))
  expect_allowed(tried, Kind.ranking.lies(truth, [range(0, count)]), count)
  for good in 0..count {
    rest = truth.filter(other => other != good)
    var promised: List<Numbers> = [[good].list() + rest, rest + [good]]
    if truth.find(good) is some(at) {
      promised.append([rest, truth[..at + 1]])
      if at < rest.size { promised.push(rest[..at + 1] + [good] + rest[at + 1..]) }
    }

    expect promised.all(lie => lie == truth or lie.is_empty() or tried.has(lie))
  }
}

test "a bundle keeps every lie up to 31 goods, and beyond that those promised" (seed: u32) {
  var rng = random.new(seed)
  count = rng.between(31, 33)
  (supplied, own, wanted) = who_names_what(edit rng, count)
  (names, most) = (days(count), if rng.below(2) == 0 { 3 } else { 100 })
  sample = Situation(
    bundle_of(supplied, names, _ => rng.below(3)),
    ["A", "B", "C", "D", "E"].map(
      name => (name, bundle_of(if name == "A" { own } else { wanted }, names, _ => rng.below(most)))
    ),
  )

  requests = sample.claimants.map(who => names.map(day => who.request.amount(day)))
  truth = requests[0]
  tried = first_claimants_lies(sample).map(lie => names.map(day => lie.amount(day)))
  every_lie = Kind.amounts.lies(truth, requests[1..])
  expect_allowed(tried, every_lie, count)

  // Only transfers may be left out, and they're the lies that keep the total.
  expect Set.of(tried).has_all(Set.of(every_lie.filter(lie => lie.sum() != truth.sum())))
  transfers = tried.filter(lie => lie.sum() == truth.sum())
  for good, amount in truth {
    expect amount == truth.sum() or transfers.any(lie => lie[good] > amount)
  }
}

fn expect_allowed(tried: [Numbers], every_lie: [Numbers], goods: Size) {
  expect Set.of(tried).size == tried.size and Set.of(every_lie).has_all(Set.of(tried))
  expect if goods <= 31 { tried.size == every_lie.size } else { tried.size <= 40 * goods }
}

// Returns the goods that the supply, a claimant and their rivals name. Each may name none, a few or
// all of them, and someone names every good.
fn who_names_what(edit rng: random.Rng, count: Size) -> (Numbers, Numbers, Numbers) {
  (own, wanted) = (some_goods(edit rng, count), some_goods(edit rng, count))
  supplied = range(0, count).filter(good => not (own + wanted).has(good) or rng.below(2) == 0)
  (supplied, own, wanted)
}

fn some_goods(edit rng: random.Rng, count: Size) -> Numbers {
  var goods = range(0, count)
  rng.shuffle(edit goods)
  goods.first_items([rng.below(7), rng.below(count), count][rng.below(3)])
}

fn bundle_of(goods: Numbers, names: [Text], amount: fn(Int) -> Int) -> Bundle {
  Bundle { amounts: Map.of(goods, at => (names[at], amount(at))) }
}

fn position_of(day: Str) -> Int { (day[1..].to_int() else panic("it isn't a day")) - 1 }

fn first_claimants_lies<R: Request>(sample: Situation<Bundle, R>) -> List<R> {
  lies(0, sample).filter_map(change => if change is :lie(0, lie) { lie } else { none })
}

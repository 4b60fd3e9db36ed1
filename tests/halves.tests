// A twin is tried with half of a bundle, even if it has only 1 of each good.

import paradoxes { Bundle, Request, Scorecard, probe }
import ./helpers/options { only }
import ./helpers/quotas { alike, amount_used, daily, days, take_turns }

fn probe_month(allowance: Size) -> Scorecard<Bundle, Bundle> {
  options = only(:no_gain_from_splitting, allowance: allowance, measure: true)
  probe(take_turns, [alike(daily(30, 1), 2, daily(30, 1))], amount_used, options)
}

test "asking for the odd days while a twin asks for the even ones gains 5" {
  card = probe_month(1)
  expect card.findings[0].verdict is :broken(_)

  measured = card.measurement(:no_gain_from_splitting) else panic("it was measured")
  expect measured.samples[0].judged == 62 and measured.samples[0].sizes == [5, 5]

  example = measured.worst?.example else panic("a split pays")
  :split(0, kept, moved) = example.change else panic("the first claimant splits")
  expect kept.goods() == days(30).chunks(2).map(pair => pair[0])
  expect moved.goods() == days(30).chunks(2).map(pair => pair[1])
  expect example.effects[0].before.value == 15 and example.effects[0].after?.value == 20
}

expect probe_month(5).findings[0].verdict is :survived(62)

fn bundle_of(amounts: [Int]) -> Bundle {
  var bundle = Bundle {}
  for at, day in days(amounts.size) { bundle.add(day, amounts[at]) }
  bundle
}

// The trials of splitting, if two claimants each ask for these amounts and get them.
fn trials(amounts: List<Int>) -> Int {
  card = probe(
    quotas => quotas.claimants.map(team => team.request),
    [alike(bundle_of(amounts.map(amount => 2 * amount)), 2, bundle_of(amounts))],
    amount_used,
    only(:no_gain_from_splitting),
  )

  :survived(count) = card.findings[0].verdict else panic("everyone has all that they want")
  count
}

test trials {
  [1, 1]       => 4
  [1, 1, 1]    => 6
  [1, 1, 1, 1] => 10
  [3, 2]       => 12
  [3, 3]       => 16
  [4, 4]       => 18
  [3, 2, 3]    => 20
}

expect bundle_of([3, 2, 3]).splits().has((bundle_of([2, 1, 1]), bundle_of([1, 1, 2])))

type Little = Int where 0 <= it <= 5
type Amounts = List<Little> where it.size <= 12

test "any bundle of two units or more is split evenly, in each good and in all" (amounts: Amounts) {
  whole = bundle_of(amounts.map(Int))
  has_even_split = whole.splits().any(((kept, moved)) => {
    gaps = days(amounts.size).map(day => kept.amount(day) - moved.amount(day))
    gaps.all(gap => gap.abs() <= 1) and gaps.sum().abs() <= 1
  })

  expect has_even_split == (amounts.sum() >= 2)
}

test "the odd units are dealt in the order in which the request names the goods" {
  whole = Bundle([("night", 3), ("split", 0), ("early", 3), ("weekend", 2), ("late", 3)])
  expect whole.splits().any(((kept, _)) => "{kept}" == "2 night + 1 early + 1 weekend + 2 late")
}

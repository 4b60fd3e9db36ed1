// The type of the goods and the type of the requests are chosen separately.

import paradoxes { Bundle, Options, Situation, probe }
import ./helpers/quotas { shifts, units }
import ./helpers/rules { budget, first_come }

fn totals_in_order(situation: Situation<Int, Bundle>) -> List<Int> {
  first_come(budget(situation.supply, situation.claimants.map(who => units(who.request))))
}

test "a plain supply can be shared among requests for bundles" {
  card = probe(
    totals_in_order,
    [Situation(10, [("Ann", shifts(4, 4)), ("Bo", shifts(3, 3))])],
    (who, share) => min(share, units(who.request)),
    Options { measure: true },
  )

  [envy, favoritism, lying, splitting, departure, more] = card.findings else never
  expect envy.verdict is :broken(_) and envy.measurement?.samples[0].sizes == [0, 4]
  expect favoritism.verdict is :broken(_) and favoritism.measurement?.samples[0].sizes == [4, 4]
  expect lying.verdict is :survived(54) and splitting.verdict is :survived(17)
  expect departure.verdict is :survived(2) and more.verdict is :survived(50)
}

// Each claimant's units come from the supply's goods, in their order.
fn units_in_order(situation: Situation<Bundle, Int>) -> List<Bundle> {
  var left = situation.supply
  situation.claimants.map(who => {
    var share = Bundle {}
    for good in situation.supply.goods() {
      taken = min(left.amount(good), who.request - units(share))
      share.add(good, taken)
      left.add(good, -taken)
    }

    share
  })
}

test "a bundle can be shared among requests for plain numbers" {
  card = probe(
    units_in_order,
    [Situation(shifts(2, 3), [("Ann", 3), ("Bo", 3)])],
    (who, share) => min(units(share), who.request),
    Options { measure: true },
  )

  [envy, favoritism, lying, splitting, departure, more] = card.findings else never
  expect envy.verdict is :broken(_) and envy.measurement?.samples[0].sizes == [0, 1]
  expect favoritism.verdict is :broken(_) and favoritism.measurement?.samples[0].sizes == [1, 1]
  expect lying.verdict is :survived(18) and splitting.verdict is :survived(4)
  expect departure.verdict is :survived(2) and more.verdict is :survived(102)
}

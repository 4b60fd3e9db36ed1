// A worst case is printed in at most 6 lines of 120 characters.

import paradoxes { Allowances, Bundle, Claimant, Options, Situation, probe }
import ./helpers/options { only }
import ./helpers/quotas { alike, amount_used, daily, days, in_proportion }
import ./helpers/rules {
  all_or_nothing, budget, city, first_come, in_cents, tapering, up_to_request,
}

// Returns the worst cases of a printed scorecard, and checks that they keep to the limit.
fn worst_cases(text: Str) -> List<Text> {
  cases =
    text.split_text("\n\n").filter(part => part.starts_with("Worst case")).map(part => copy part)
  expect cases.all(case => case.lines().size <= 6)
  expect cases.all(case => case.lines().all(line => line.char_count() <= 120))
  cases
}

test "the worst cases follow the small examples, and an excused one is marked" {
  options = Options { allowances: Allowances { splitting: 1 }, measure: true }
  text = "{probe(in_cents, [city()], up_to_request, options)}"
  expect text.ends_with(worst_cases(text).join("\n\n"))
  expect worst_cases(text).join("\n\n") == """
    Worst case for "No envy": 12,961,784 in samples[0]
      Claimant    Schools, among 3 claimants (the rest of the sample isn't shown)
      Envies      Roads
      Share       42038216 -> 61146497
      True value  42,038,216 -> 55,000,000

    Worst case for "No gain from lying": 18,853,503 in samples[0]
      Claimant       Roads, among 3 claimants (the rest of the sample isn't shown)
      True request   80000000
      False request  160000000
      Share          61146497 -> 81012658
      True value     61,146,497 -> 80,000,000

    Worst case for "No gain from splitting": 1 in samples[0], excused by the allowance
      Claimant      Schools, among 3 claimants (the rest of the sample isn't shown)
      True request  55000000
      Split into    54999995 and 5
      Share         42038216 -> 42038217
      True value    42,038,216 -> 42,038,217
    """
}

test "a worst case shows the orders, the supplies or who left" {
  samples = [budget(10, [6, 6]), budget(10, [3, 8, 8])]
  orders = probe(first_come, samples, up_to_request, only(:no_favoritism, measure: true))
  options = only(:no_loss_from_more, measure: true)
  more = probe(tapering, [budget(10, [100, 100])], up_to_request, options)
  leaving = probe(
    all_or_nothing,
    [budget(10, [6, 8, 4])],
    up_to_request,
    only(:no_loss_from_departure, measure: true),
  )
  expect worst_cases("{orders}\n\n{more}\n\n{leaving}").join("\n\n") == """
    Worst case for "No favoritism by position": 8 in samples[1]
      Claimant     Bo, among 3 claimants (the rest of the sample isn't shown)
      Best order   place 1 in the list Bo, Ann, Cy
      Worst order  place 3 in the list Ann, Cy, Bo
      Share        8 -> 0
      True value   8 -> 0

    Worst case for "No loss from more supply": 7 in samples[0]
      Claimant       Ann, among 2 claimants (the rest of the sample isn't shown)
      Supply         15
      Larger supply  22
      Share          15 -> 8
      True value     15 -> 8

    Worst case for "No loss from a departure": 4 in samples[0]
      Claimant    Cy, among 3 claimants (the rest of the sample isn't shown)
      Who leaves  Ann
      Share       4 -> 0
      True value  4 -> 0
    """
}

test "a lie about 40 goods is cut short" {
  sample = alike(daily(40, 20), 10, daily(40, 4))
  card = probe(in_proportion, [sample], amount_used, only(:no_gain_from_lying, measure: true))
  measured = card.measurement(:no_gain_from_lying) else panic("lying was measured")
  expect measured.samples[0].sizes == List.filled(10, 80) and measured.worst?.claimant == 0
  expect worst_cases("{card}")[0] == """
    Worst case for "No gain from lying": 80 in samples[0]
      Claimant       Team 0, among 10 claimants (the rest of the sample isn't shown)
      True request   4 d1 + 4 d2 + 4 d3 + 4 d4 + 4 d5 + 4 d6 + 4 d7 + ... 4 d35 + 4 d36 + 4 d37 + 4 d38 + 4 d39 + 4 d40
      False request  40 d1 + 40 d2 + 40 d3 + 40 d4 + 40 d5 + 40 d6 + ... 40 d36 + 40 d37 + 40 d38 + 40 d39 + 40 d40
      Share          2 d1 + 2 d2 + 2 d3 + ... 2 d38 + 2 d39 + 2 d40 -> 10 d1 + 10 d2 + ... 10 d39 + 10 d40
      True value     80 -> 160
    """
}

test "so is an order of 300 claimants" {
  claimants = List.filled_by(300, at => Claimant { name: "Team {at}", request: 1 })
  card = probe(
    first_come,
    [Situation { supply: 150, claimants }],
    up_to_request,
    only(:no_favoritism, measure: true),
  )
  measured = card.measurement(:no_favoritism) else panic("favoritism was measured")
  expect measured.samples[0].judged == 1_099 and measured.samples[0].sizes == List.filled(300, 1)
  expect measured.worst?.claimant == 0
  expect worst_cases("{card}")[0] == """
    Worst case for "No favoritism by position": 1 in samples[0]
      Claimant     Team 0, among 300 claimants (the rest of the sample isn't shown)
      Best order   place 1 in the list Team 0, Team 1, Team 2, Team 3, ... Team 296, Team 297, Team 298, Team 299
      Worst order  place 151 in the list Team 150, Team 151, Team 152, ... Team 146, Team 147, Team 148, Team 149
      Share        1 -> 0
      True value   1 -> 0
    """
}

test "the one good that a lie is about is shown, wherever it is among many" {
  day = "d{each(1, 30, 60)}"
  card = probe(
    quotas => quotas.claimants.map(team => Bundle([(day, min(team.request.amount(day), 9))])),
    [alike(daily(60, 100), 2, daily(60, 8))],
    (_, share) => share.amount(day),
    only(:no_gain_from_lying, measure: true),
  )

  lines = worst_cases("{card}")[0].lines().map(line => "{line} ")
  expect lines[2].contains(" 8 {day} ") and lines[3].contains(" 9 {day} ")
}

// Each share depends on the order, the number of claimants, the supply and the request.
fn fickle(quotas: Situation<Bundle, Bundle>) -> List<Bundle> {
  total = quotas.supply.amounts.values().sum() + quotas.claimants.size
  List.filled_by(quotas.claimants.size, at => {
    asked = quotas.claimants[at].request.amounts.values().sum()
    Bundle { amounts: Map.of(quotas.supply.goods(), good => (good, (total + asked + at) % 2)) }
  })
}

test "the limit holds with long and odd names, and values at both ends of the range" {
  odd = each<Str>("x", "é", "界", "e\u{301}", "\n", "a, ", "a + ", "\u{1b} ")
    .repeat(each(1, 45, 200))
  goods = Bundle { amounts: Map.of(days(3), day => ("{day}{odd}", 8)) }
  claimants = List.filled_by(4, at => Claimant { name: "{odd}{at}", request: goods })
  card = probe(
    fickle,
    [
      Situation { supply: goods, claimants },
      Situation { supply: goods, claimants: claimants[..3] },
    ],
    (_, share) => if share.goods().is_empty() { Int.min_value() } else { Int.max_value() },
    Options { shrink_effort: 0, measure: true },
  )

  cases = worst_cases("{card}")
  expect cases.size == 6 and cases.all(case => case.contains("18,446,744,073,709,551,615"))
  expect not cases.any(case => case.contains("\u{1b}"))
}

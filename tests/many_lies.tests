// With more than 31 goods, fewer lies are tried, but no good is left out.

import paradoxes { Options, Ranking, Situation, probe }
import ./days { alike, amount_used, daily, days, up_to_equal_parts }
import ./shifts { best_shift, pick_in_turn, volunteers_first }

const lying = Options { properties: [:no_gain_from_lying] }

fn trials_of_two_rankings(goods: Size) -> Int {
  sample = alike(daily(goods, 1), 2, Ranking { goods: days(goods) })
  :survived(trials) = probe(pick_in_turn, [sample], best_shift, lying).findings[0].verdict
    else panic("picking in turn is safe from lies")
  trials
}

expect trials_of_two_rankings(31) == 1_920
expect trials_of_two_rankings(60) <= 2 * 40 * 60

test "bundles of many goods get at most 40 lies for each" {
  sample = alike(daily(32, 4), 2, daily(32, 4))
  card = probe(up_to_equal_parts, [sample], amount_used, lying)
  expect card.findings[0].verdict is :survived(trials) and trials <= 2 * 40 * 32
}

test "a lie is found about any one of many goods that nobody wants" {
  day = "d{each(3..=90)}"
  sample = Situation(daily(90, 1), [("Ann", Ranking(["d1", "d2"])), ("Bo", Ranking(["d1", "d2"]))])
  card = probe(week => volunteers_first(week, day), [sample], best_shift, lying)
  :broken(example) = card.findings[0].verdict else panic("volunteering pays")
  expect example.change is :lie(1, lie) and lie.goods.has(day)
}

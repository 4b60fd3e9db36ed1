// Goods that play no part in a paradox leave its example.

import paradoxes { Options, Ranking, Situation, probe }
import ./days { alike, amount_used, daily, days, days_in, in_proportion }
import ./shifts { best_shift, first_choices_first }

const lying = Options { properties: [:no_gain_from_lying] }

test "a lie about one of 90 goods is shown without the others" {
  card = probe(in_proportion, [alike(daily(90, 60), 30, daily(90, 4))], amount_used, lying)
  :broken(example) = card.findings[0].verdict else panic("asking for more pays")
  expect example.effects.size <= 3 and days_in("{example}").size == 1
}

test "a false first choice among 90 shifts is shown with a few of them" {
  sample = Situation(daily(90, 1), [
    ("Ann", Ranking { goods: days(90) }),
    ("Bo", Ranking { goods: days(90) }),
    ("Cy", Ranking { goods: days(2).reversed() + days(90)[2..] }),
  ])

  card = probe(first_choices_first, [sample], best_shift, lying)
  :broken(example) = card.findings[0].verdict else panic("Bo gains by putting d2 first")
  expect example.effects.size <= 3 and 1 <= days_in("{example}").size <= 4
}

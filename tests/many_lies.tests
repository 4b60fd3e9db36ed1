// With more than 31 goods, fewer lies are tried, but no good is left out.

import paradoxes { Bundle, Ranking, Request, Situation, probe }
import ./helpers/options { only }
import ./helpers/plain { Kind, range }
import ./helpers/quotas { alike, amount_used, daily, days, up_to_equal_parts }
import ./helpers/rosters { best_shift, pick_in_turn, volunteers_first }

fn trials_of_two_rankings(goods: Size) -> Int {
  sample = alike(daily(goods, 1), 2, Ranking { goods: days(goods) })
  options = only(:no_gain_from_lying)
  :survived(trials) = probe(pick_in_turn, [sample], best_shift, options).findings[0].verdict
    else panic("picking in turn is safe from lies")
  trials
}

expect trials_of_two_rankings(31) == 1_920
expect trials_of_two_rankings(60) <= 2 * 40 * 60

test "two rankings of a year get at most 40 lies for each day" {
  set_time_limit(120s)
  expect trials_of_two_rankings(365) <= 29_200
}

test "so do 30 bundles of a quarter" {
  set_time_limit(300s)
  options = only(:no_gain_from_lying)
  card = probe(up_to_equal_parts, [alike(daily(90, 60), 30, daily(90, 4))], amount_used, options)
  expect card.findings[0].verdict is :survived(trials) and trials <= 108_000
}

test "bundles of many goods get at most 40 lies for each" {
  sample = alike(daily(32, 4), 2, daily(32, 4))
  card = probe(up_to_equal_parts, [sample], amount_used, only(:no_gain_from_lying))
  expect card.findings[0].verdict is :survived(trials) and trials <= 2 * 40 * 32
}

test "a lie is found about any one of many goods that nobody wants" {
  day = "d{each(3..=90)}"
  sample = Situation(daily(90, 1), [("Ann", Ranking(["d1", "d2"])), ("Bo", Ranking(["d1", "d2"]))])
  card = probe(week => volunteers_first(week, day), [sample], best_shift, only(:no_gain_from_lying))
  :broken(example) = card.findings[0].verdict else panic("volunteering pays")
  expect example.change is :lie(1, lie) and lie.goods.has(day)
}

data Wishes { ranking: Ranking }

Wishes is Request {
  fn misstatements(self, rivals: [Wishes]) -> List<Wishes> {
    @ranking.misstatements(rivals.map(rival => rival.ranking)).map(ranking => Wishes { ranking })
  }

  fn splits(self) -> List<(Wishes, Wishes)> { [] }
  fn named_goods(self) -> List<Text> { @ranking.named_goods() }

  fn also_asking_for(self, good: Str) -> List<Wishes> {
    @ranking.also_asking_for(good).map(ranking => Wishes { ranking })
  }
}

test "a request of the user's own gets every lie that it offers, even by way of a ranking" {
  sample = alike(daily(61, 1), 1, Wishes { ranking: Ranking { goods: days(60) } })
  card = probe(_ => [Bundle {}], [sample], (_, _) => 0, only(:no_gain_from_lying))
  offered = Kind.ranking.lies(range(0, 60), [[60]])
  expect card.findings[0].verdict is :survived(trials) and trials == offered.size
}

// Requests of the user's own that hold a bundle, and have limits that a bundle hasn't.

import paradoxes { Bundle, Request, Situation, Verdict, probe }
import ./helpers/bid { Bid, Terms, bid_used, quotas_of }
import ./helpers/options { only }
import ./helpers/quotas { daily, days_in, shifts, units, up_to_equal_parts }

data AtLeastFour {}

AtLeastFour is Terms {
  fn allows(self, wants: Bundle) -> Bool { units(wants) >= 4 }
}

test "a bid for at least 4 is never split into smaller ones" {
  bid = Bid { wants: shifts(4, 4), terms: AtLeastFour {} }
  [trusting, strict] = [false, true].map(
    is_strict => probe(
      week => {
        if is_strict and week.claimants.any(who => units(who.request.wants) < 4) {
          panic("a bid isn't valid")
        }

        up_to_equal_parts(quotas_of(week))
      },
      [Situation(shifts(3, 3), [("Ann", bid), ("Bo", bid)])],
      bid_used,
      only(:no_gain_from_splitting),
    )
  ) else never

  :broken(example) = trusting.findings[0].verdict else panic("a twin gets a part of their own")
  for outcome in [example.before, example.after] {
    expect outcome.situation.claimants.all(who => units(who.request.wants) >= 4)
  }

  expect "{strict}" == "{trusting}"
}

// Staff choose how to spread their shifts, but not how many they work.
data SameTotal {}

SameTotal is Terms {
  fn lies(self, wants: Bundle, rivals: [Spread]) -> List<Bundle> {
    wants.misstatements(rivals.map(rival => rival.wants)).filter(lie => units(lie) == units(wants))
  }

  fn lies_about(self, wants: Bundle, good: Str) -> List<Bundle> {
    wants.also_asking_for(good).filter(lie => units(lie) == units(wants))
  }

  fn parts(self, _wants: Bundle) -> List<(Bundle, Bundle)> { [] }
}

type Spread = Bid<SameTotal>

fn spread(wants: Bundle) -> Spread { Bid { wants, terms: SameTotal {} } }

// Shares out each good in proportion to the requests for it, even if it isn't scarce.
fn always_in_proportion(week: Situation<Bundle, Spread>) -> List<Bundle> {
  week.claimants.map(who => {
    var share = Bundle {}
    for good in who.request.wants.goods() {
      asked = week.claimants.sum(each => each.request.wants.amount(good))
      share.add(good, week.supply.amount(good) * who.request.wants.amount(good) / asked)
    }

    share
  })
}

fn verdict_on_lying(sample: Situation<Bundle, Spread>) -> Verdict<Bundle, Spread> {
  card = probe(always_in_proportion, [sample], bid_used, only(:no_gain_from_lying))
  card.verdict(:no_gain_from_lying)
}

test "staff who can only move their shifts are never shown asking for more of them" {
  sample = Situation(shifts(10, 10), [
    ("Ann", spread(shifts(5, 5))),
    ("Bo", spread(Bundle([("early", 10)]))),
  ])

  :broken(example) = verdict_on_lying(sample) else panic("moving shifts to early pays")
  :lie(liar, lie) = example.change else panic("it's a lie")
  expect units(lie.wants) == units(example.before.situation.claimants[liar].request.wants)
  expect verdict_on_lying(example.before.situation) is :broken(_)
}

test "among many days, just the two that such a lie needs stay" {
  sample =
    Situation(daily(40, 10), [("Ann", spread(daily(40, 5))), ("Bo", spread(Bundle([("d1", 10)])))])

  :broken(example) = verdict_on_lying(sample) else panic("moving shifts to d1 pays")
  :lie(liar, lie) = example.change else panic("it's a lie")
  expect units(lie.wants) == units(example.before.situation.claimants[liar].request.wants)
  expect days_in("{example}").size == 2
}

// Requests of the user's own that hold a bundle, and have limits that a bundle hasn't.

import paradoxes { Bundle, Claimant, Request, Situation, Verdict, probe }
import ./helpers/options { only }
import ./helpers/quotas { Quotas, amount_used, daily, days_in, shifts, units, up_to_equal_parts }

// It varies just as its bundle does, but has to ask for at least 4 in all.
data Bid { wants: Bundle }

Bid is Request {
  fn misstatements(self, rivals: [Bid]) -> List<Bid> {
    @wants.misstatements(rivals.map(rival => rival.wants)).map(wants => Bid { wants })
  }

  fn splits(self) -> List<(Bid, Bid)> {
    @wants.splits().map(((kept, moved)) => (Bid { wants: kept }, Bid { wants: moved }))
  }

  fn simpler(self) -> List<Bid> { @wants.simpler().map(wants => Bid { wants }) }
  fn is_valid(self) -> Bool { @wants.is_valid() and units(@wants) >= 4 }
  fn named_goods(self) -> List<Text> { @wants.named_goods() }

  fn also_asking_for(self, good: Str) -> List<Bid> {
    @wants.also_asking_for(good).map(wants => Bid { wants })
  }

  fn without_goods(self, goods: Set<Text>) -> Bid { Bid { wants: @wants.without_goods(goods) } }
}

fn quotas_of<R>(week: Situation<Bundle, R>, wants: fn(R) -> Bundle) -> Quotas {
  claimants = week.claimants.map(who => Claimant { name: who.name, request: wants(who.request) })
  Situation { supply: week.supply, claimants }
}

fn shifts_used(name: Text, wants: Bundle, share: Bundle) -> Int {
  amount_used(Claimant { name, request: wants }, share)
}

test "a bid for at least 4 is never split into smaller ones" {
  bid = Bid { wants: shifts(4, 4) }
  [trusting, strict] = [false, true].map(
    is_strict => probe(
      week => {
        if is_strict and week.claimants.any(who => units(who.request.wants) < 4) {
          panic("a bid isn't valid")
        }

        up_to_equal_parts(quotas_of(week, each => each.wants))
      },
      [Situation(shifts(3, 3), [("Ann", bid), ("Bo", bid)])],
      (who, share) => shifts_used(who.name, who.request.wants, share),
      only(:no_gain_from_splitting),
    )
  ) else never

  :broken(example) = trusting.findings[0].verdict else panic("a twin gets a part of their own")
  for outcome in [example.before, example.after] {
    expect outcome.situation.claimants.all(who => units(who.request.wants) >= 4)
  }

  expect "{strict}" == "{trusting}"
}

// Staff choose how to spread their shifts, but not how many they work.
data Spread { wants: Bundle }

Spread is Request {
  fn misstatements(self, rivals: [Spread]) -> List<Spread> {
    @with_same_total(@wants.misstatements(rivals.map(rival => rival.wants)))
  }

  fn splits(self) -> List<(Spread, Spread)> { [] }
  fn simpler(self) -> List<Spread> { @wants.simpler().map(wants => Spread { wants }) }
  fn is_valid(self) -> Bool { @wants.is_valid() }
  fn named_goods(self) -> List<Text> { @wants.named_goods() }

  fn also_asking_for(self, good: Str) -> List<Spread> {
    @with_same_total(@wants.also_asking_for(good))
  }

  fn without_goods(self, goods: Set<Text>) -> Spread {
    Spread { wants: @wants.without_goods(goods) }
  }
}

fn Spread.with_same_total(self, lies: [Bundle]) -> List<Spread> {
  lies.filter(lie => units(lie) == units(@wants)).map(wants => Spread { wants })
}

// Shares out each good in proportion to the requests for it, even if it isn't scarce.
fn always_in_proportion(week: Situation<Bundle, Spread>) -> List<Bundle> {
  week.claimants.map(who => {
    var share = Bundle {}
    for good in who.request.wants.goods() {
      asked = week.claimants.sum(each => each.request.wants.amount(good))
      share.add(good, week.supply.amount(good) * who.request.wants.amount(good) / asked)
    }

    share
  })
}

fn verdict_on_lying(sample: Situation<Bundle, Spread>) -> Verdict<Bundle, Spread> {
  probe(
    always_in_proportion,
    [sample],
    (who, share) => shifts_used(who.name, who.request.wants, share),
    only(:no_gain_from_lying),
  ).verdict(:no_gain_from_lying)
}

test "staff who can only move their shifts are never shown asking for more of them" {
  sample = Situation(shifts(10, 10), [
    ("Ann", Spread { wants: shifts(5, 5) }),
    ("Bo", Spread { wants: Bundle([("early", 10)]) }),
  ])

  :broken(example) = verdict_on_lying(sample) else panic("moving shifts to early pays")
  :lie(liar, lie) = example.change else panic("it's a lie")
  expect units(lie.wants) == units(example.before.situation.claimants[liar].request.wants)
  expect verdict_on_lying(example.before.situation) is :broken(_)
}

test "among many days, just the two that such a lie needs stay" {
  sample = Situation(daily(40, 10), [
    ("Ann", Spread { wants: daily(40, 5) }),
    ("Bo", Spread { wants: Bundle([("d1", 10)]) }),
  ])

  :broken(example) = verdict_on_lying(sample) else panic("moving shifts to d1 pays")
  :lie(liar, lie) = example.change else panic("it's a lie")
  expect units(lie.wants) == units(example.before.situation.claimants[liar].request.wants)
  expect days_in("{example}").size == 2
}

// Requests of the user's own that hold a bundle, and have limits that a bundle hasn't.

import paradoxes { Bundle, Claimant, Options, Request, Situation, probe }
import ./days { Quotas, amount_used, up_to_equal_parts }

// It varies just as its bundle does, but has to ask for at least 4 in all.
data Bid { wants: Bundle }

Bid is Request {
  fn misstatements(self, rivals: [Bid]) -> List<Bid> {
    @wants.misstatements(rivals.map(rival => rival.wants)).map(wants => Bid { wants })
  }

  fn splits(self) -> List<(Bid, Bid)> {
    @wants.splits().map(((kept, moved)) => (Bid { wants: kept }, Bid { wants: moved }))
  }

  fn simpler(self) -> List<Bid> { @wants.simpler().map(wants => Bid { wants }) }
  fn is_valid(self) -> Bool { @wants.is_valid() and total(@wants) >= 4 }
  fn named_goods(self) -> List<Text> { @wants.named_goods() }

  fn also_asking_for(self, good: Str) -> List<Bid> {
    @wants.also_asking_for(good).map(wants => Bid { wants })
  }

  fn without_goods(self, goods: Set<Text>) -> Bid { Bid { wants: @wants.without_goods(goods) } }
}

fn total(bundle: Bundle) -> Int { bundle.amounts.values().sum() }
fn shifts(early: Int, late: Int) -> Bundle { Bundle([("early", early), ("late", late)]) }

fn quotas_of<R>(week: Situation<Bundle, R>, wants: fn(R) -> Bundle) -> Quotas {
  claimants = week.claimants.map(who => Claimant { name: who.name, request: wants(who.request) })
  Situation { supply: week.supply, claimants }
}

fn shifts_used(name: Text, wants: Bundle, share: Bundle) -> Int {
  amount_used(Claimant { name, request: wants }, share)
}

test "a bid for at least 4 is never split into smaller ones" {
  bid = Bid { wants: shifts(4, 4) }
  [trusting, strict] = [false, true].map(
    is_strict => probe(
      week => {
        if is_strict and week.claimants.any(who => total(who.request.wants) < 4) {
          panic("a bid isn't valid")
        }

        up_to_equal_parts(quotas_of(week, each => each.wants))
      },
      [Situation(shifts(3, 3), [("Ann", bid), ("Bo", bid)])],
      (who, share) => shifts_used(who.name, who.request.wants, share),
      Options { properties: [:no_gain_from_splitting] },
    )
  ) else never

  :broken(example) = trusting.findings[0].verdict else panic("a twin gets a part of their own")
  for outcome in [example.before, example.after] {
    expect outcome.situation.claimants.all(who => total(who.request.wants) >= 4)
  }

  expect "{strict}" == "{trusting}"
}

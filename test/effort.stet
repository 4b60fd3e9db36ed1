// Shrinks examples that need many of a year's days, for requests that are slow to vary. However
// their moves are offered, the wait has to be in line with the effort. It's measured against
// ordinary trials of the same size, so it doesn't depend on the machine.

import paradoxes { Bundle, Property, Request, Situation, Verdict, probe }
import /tests/helpers/bid { Bid, Terms, bid_used }
import /tests/helpers/options { only }
import /tests/helpers/quotas { daily }

const effort = 1_000

// Which of its bundle's splits a request offers.
type Offer = every_split | first_split | last_split | only_if_large

// A request's only lies are its simpler forms.
Offer is Terms {
  fn lies(self, wants: Bundle, _rivals: [Bid<Offer>]) -> List<Bundle> { wants.simpler() }
  fn lies_about(self, _wants: Bundle, _good: Str) -> List<Bundle> { [] }

  fn parts(self, wants: Bundle) -> List<(Bundle, Bundle)> {
    all = wants.splits()
    match self {
      :every_split => all
      :first_split => all.first_items(1)
      :last_split => all.last_items(1)
      :only_if_large => all.filter(_ => wants.amounts.size >= 260)
    }
  }
}

// Meets each request on the open days, unless that's more than the cap. Then it gives nothing.
fn within_cap(year: Situation<Bundle, Bid<Offer>>, open: Set<Text>, cap: Int) -> List<Bundle> {
  var left = year.supply
  year.claimants.map(who => {
    var share = Bundle {}
    for day, asked in who.request.wants.amounts {
      if open.has(day) { share.add(day, min(asked, left.amount(day))) }
    }

    if share.amounts.values().sum() > cap { return Bundle {} }
    for day, hours in share.amounts { left.add(day, -hours) }
    share
  })
}

data Case { property: Property, offer: Offer, open_one_day_in: Int, cap: Int, most_days: Size }

fn Case.timed(self, allowed_effort: Size) -> (Verdict<Bundle, Bid<Offer>>, Duration) {
  bid = Bid { wants: daily(365, 7), terms: @offer }
  open = Set.of(bid.wants.goods().chunks(@open_one_day_in).map(days => days[0]))
  began = Clock.monotonic()
  card = probe(
    year => within_cap(year, open, @cap),
    [Situation(daily(365, 14), [("Ann", bid), ("Bo", bid)])],
    bid_used,
    only(@property, effort: allowed_effort),
  )

  (card.verdict(@property), Clock.monotonic() - began)
}

fn splitting(offer: Offer, open_one_day_in: Int, cap: Int, most_days: Size) -> Case {
  Case { property: :no_gain_from_splitting, offer, open_one_day_in, cap, most_days }
}

fn main() -> u8 {
  (survivor, time) = splitting(:every_split, 1, 3_000, 0).timed(0)
  :survived(trials) = survivor else panic("nobody reaches the cap")

  // A trial in shrinking runs the rule twice, and has a situation to make and some moves to list.
  limit = time / trials * effort * 30

  var failures = 0
  for case in [
    splitting(:every_split, 1, 1_750, 251),
    splitting(:every_split, 2, 1_200, 172),
    splitting(:first_split, 1, 1_750, 251),
    splitting(:last_split, 1, 1_750, 251),
    splitting(:last_split, 2, 1_200, 172),
    splitting(:only_if_large, 1, 1_750, 273),
    Case { ..splitting(:every_split, 1, 1_750, 251), property: :no_gain_from_lying },
    Case { ..splitting(:every_split, 2, 1_200, 172), property: :no_gain_from_lying },
  ] {
    (verdict, wait) = case.timed(effort)
    :broken(example) = verdict else panic("asking for less gets under the cap")
    days = example.before.situation.supply.goods().size
    Console.print("{case}: {days} days in {wait}, with a limit of {limit}")
    if days > case.most_days or wait > limit { failures += 1 }
  }

  if failures == 0 { 0 } else { 1 }
}

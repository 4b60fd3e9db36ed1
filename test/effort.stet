// Shrinks examples that need many of a year's days, for requests that are slow to vary. However
// their moves are offered, the wait has to be in line with the effort. It's measured against
// ordinary trials of the same size, so it doesn't depend on the machine.

import paradoxes { Bundle, Claimant, Property, Request, Situation, Verdict, probe }
import /tests/helpers/options { only }

const effort = 1_000

// Which of its bundle's splits a request offers.
type Offer = every_split | first_split | last_split | only_if_large

data Bid { wants: Bundle, offer: Offer }

Bid is Request {
  // Its only lies are its simpler forms.
  fn misstatements(self, _rivals: [Bid]) -> List<Bid> { @simpler() }

  fn splits(self) -> List<(Bid, Bid)> {
    all = @wants.splits().map(((kept, moved)) => (@asking_for(kept), @asking_for(moved)))
    match @offer {
      :every_split => all
      :first_split => all.first_items(1)
      :last_split => all.last_items(1)
      :only_if_large => all.filter(_ => @wants.amounts.size >= 260)
    }
  }

  fn simpler(self) -> List<Bid> { @wants.simpler().map(wants => @asking_for(wants)) }
  fn is_valid(self) -> Bool { @wants.is_valid() }
  fn named_goods(self) -> List<Text> { @wants.named_goods() }
  fn without_goods(self, goods: Set<Text>) -> Bid { @asking_for(@wants.without_goods(goods)) }
}

fn Bid.asking_for(self, wants: Bundle) -> Bid { Bid { wants, offer: @offer } }

fn daily(hours: Int) -> Bundle {
  Bundle { amounts: Map.of(List.filled_by(365, at => "{at}"), day => (day, hours)) }
}

// Meets each request on the open days, unless that's more than the cap. Then it gives nothing.
fn within_cap(year: Situation<Bundle, Bid>, open: Set<Text>, cap: Int) -> List<Bundle> {
  var left = year.supply
  year.claimants.map(who => {
    var share = Bundle {}
    for day, asked in who.request.wants.amounts {
      if open.has(day) { share.add(day, min(asked, left.amount(day))) }
    }

    if share.amounts.values().sum() > cap { return Bundle {} }
    for day, hours in share.amounts { left.add(day, -hours) }
    share
  })
}

fn hours_used(who: Claimant<Bid>, share: Bundle) -> Int {
  share.amounts.map((day, hours) => min(hours, who.request.wants.amount(day))).sum()
}

data Case { property: Property, offer: Offer, open_one_day_in: Int, cap: Int, most_days: Size }

fn Case.timed(self, shrink_effort: Size) -> (Verdict<Bundle, Bid>, Duration) {
  bid = Bid { wants: daily(7), offer: @offer }
  open = Set.of(bid.wants.goods().chunks(@open_one_day_in).map(days => days[0]))
  began = Clock.monotonic()
  card = probe(
    year => within_cap(year, open, @cap),
    [Situation(daily(14), [("Ann", bid), ("Bo", bid)])],
    hours_used,
    only(@property, effort: shrink_effort),
  )

  (card.verdict(@property), Clock.monotonic() - began)
}

fn splitting(offer: Offer, open_one_day_in: Int, cap: Int, most_days: Size) -> Case {
  Case { property: :no_gain_from_splitting, offer, open_one_day_in, cap, most_days }
}

fn main() -> u8 {
  (survivor, time) = splitting(:every_split, 1, 3_000, 0).timed(0)
  :survived(trials) = survivor else panic("nobody reaches the cap")

  // A trial in shrinking runs the rule twice, and has a situation to make and some moves to list.
  limit = time / trials * effort * 30

  var failures = 0
  for case in [
    splitting(:every_split, 1, 1_750, 251),
    splitting(:every_split, 2, 1_200, 172),
    splitting(:first_split, 1, 1_750, 251),
    splitting(:last_split, 1, 1_750, 251),
    splitting(:last_split, 2, 1_200, 172),
    splitting(:only_if_large, 1, 1_750, 273),
    Case { ..splitting(:every_split, 1, 1_750, 251), property: :no_gain_from_lying },
    Case { ..splitting(:every_split, 2, 1_200, 172), property: :no_gain_from_lying },
  ] {
    (verdict, wait) = case.timed(effort)
    :broken(example) = verdict else panic("asking for less gets under the cap")
    days = example.before.situation.supply.goods().size
    Console.print("{case}: {days} days in {wait}, with a limit of {limit}")
    if days > case.most_days or wait > limit { failures += 1 }
  }

  if failures == 0 { 0 } else { 1 }
}

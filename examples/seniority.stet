// A request of your own type. Staff can lie about the hours that they want, but not about their
// years of service.

import paradoxes { Options, Request, Situation, probe }

data Bid { hours: Int, years: Int }

Bid is Shown {
  fn text(self) -> Text { "{@hours.with_noun("hour")} ({@years.with_noun("year")})" }
}

// The hours vary just as a plain Int would.
Bid is Request {
  fn misstatements(self, rivals: [Bid]) -> List<Bid> {
    @hours.misstatements(rivals.map(rival => rival.hours)).map(hours => Bid { ..self, hours })
  }

  // A twin is a newcomer.
  fn splits(self) -> List<(Bid, Bid)> {
    @hours.splits()
      .map(((kept, moved)) => (Bid { ..self, hours: kept }, Bid { hours: moved, years: 0 }))
  }

  fn simpler(self) -> List<Bid> { @hours.simpler().map(hours => Bid { ..self, hours }) }
  fn is_valid(self) -> Bool { @hours.is_valid() }
}

// Grants each bid in full or not at all, starting with the most senior.
fn by_seniority(week: Situation<Int, Bid>) -> List<Int> {
  bids = week.claimants.map(worker => worker.request)
  var shares = List.filled(bids.size, 0), left = week.supply
  for at in List.filled_by(bids.size, each => each).sorted_by(each => -bids[each].years) {
    if bids[at].hours > left { continue }
    shares[at] = bids[at].hours
    left -= shares[at]
  }

  shares
}

fn main() {
  week = Situation(20, [
    ("Ann", Bid { hours: 12, years: 9 }),
    ("Bo", Bid { hours: 10, years: 5 }),
    ("Cy", Bid { hours: 6, years: 2 }),
  ])

  options = Options { properties: [:no_favoritism, :no_gain_from_lying, :no_loss_from_more] }
  card = probe(by_seniority, [week], (worker, hours) => min(hours, worker.request.hours), options)
  Console.print("{card}")
}

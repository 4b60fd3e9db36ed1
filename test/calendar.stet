// Probes rules on samples with a good for each day of a quarter or a year.

import paradoxes { Bundle, Claimant, Options, Ranking, Request, Scorecard, Situation, probe }

type Roster = Situation<Bundle, Ranking>
type Quotas = Situation<Bundle, Bundle>

fn days(count: Size) -> List<Text> { List.filled_by(count, at => "d{at + 1}") }

fn daily(count: Size, amount: Int) -> Bundle {
  Bundle { amounts: Map.of(days(count), day => (day, amount)) }
}

fn pick_in_turn(roster: Roster) -> List<Bundle> {
  var left = roster.supply, shares = roster.claimants.map(_ => Bundle {})
  for at, worker in roster.claimants {
    day = worker.request.goods.first_where(wanted => left.amount(wanted) > 0) else continue
    left.add(day, -1)
    shares[at].add(day, 1)
  }

  shares
}

fn best_day(worker: Claimant<Ranking>, share: Bundle) -> Int {
  rank = worker.request.goods.find_where(day => share.amount(day) > 0) else return 0
  worker.request.goods.size - rank
}

// Works out each team's share of a day from what it asks for that day.
fn day_by_day(quotas: Quotas, share_of: fn(Str, Int) -> Int) -> List<Bundle> {
  quotas.claimants.map(team => {
    var share = team.request
    for day, edit amount in share.amounts { amount = share_of(day, amount) }
    share
  })
}

fn up_to_equal_parts(quotas: Quotas) -> List<Bundle> {
  day_by_day(quotas, (day, asked) => min(asked, quotas.supply.amount(day) / quotas.claimants.size))
}

fn amount_used(team: Claimant<Bundle>, share: Bundle) -> Int {
  share.amounts.map((day, amount) => min(amount, team.request.amount(day))).sum()
}

fn survives_within<R: Request>(card: Scorecard<Bundle, R>, most: Int) -> Bool {
  Console.print("{card}\n")
  card.findings[0].verdict is :survived(trials) and trials <= most
}

fn main() -> u8 {
  lying = Options { properties: [:no_gain_from_lying] }
  in_order = Ranking { goods: days(365) }
  year = Situation(daily(365, 1), [("Ann", in_order), ("Bo", in_order)])
  teams = List.filled_by(30, at => Claimant { name: "Team {at}", request: daily(90, 4) })
  quarter = Quotas { supply: daily(90, 60), claimants: teams }
  results = [
    survives_within(probe(pick_in_turn, [year], best_day, lying), 29_200),
    survives_within(probe(up_to_equal_parts, [quarter], amount_used, lying), 108_000),
  ]

  if results.has(false) { 1 } else { 0 }
}

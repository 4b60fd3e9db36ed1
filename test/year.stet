// Probes a year of days, and checks that the wait for a small example is in line with the effort.

import paradoxes { Bundle, Options, Situation, Verdict, probe }
import /tests/helpers/options { only }
import /tests/helpers/quotas { Quotas, amount_used, daily }

// Meets requests in list order, day by day, up to a cap for each claimant.
fn capped(year: Quotas, cap: Int) -> List<Bundle> {
  var left = year.supply
  year.claimants.map(who => {
    var share = Bundle {}, room = cap
    for day, asked in who.request.amounts {
      hours = min(asked, min(room, left.amount(day)))
      if hours == 0 { continue }
      share.add(day, hours)
      left.add(day, -hours)
      room -= hours
    }

    share
  })
}

fn verdict_on_splitting(cap: Int, effort: Size) -> Verdict<Bundle, Bundle> {
  sample = Situation(daily(365, 16), [("Ann", daily(365, 8)), ("Bo", daily(365, 8))])
  options = only(:no_gain_from_splitting, effort: effort)
  probe(year => capped(year, cap), [sample], amount_used, options).verdict(:no_gain_from_splitting)
}

fn shrinks_in_time(effort: Size, limit: Duration) -> Bool {
  began = Clock.monotonic()
  :broken(example) = verdict_on_splitting(2_000, effort) else return false
  (wait, days) = (Clock.monotonic() - began, example.before.situation.supply.amounts.size)
  Console.print("With an effort of {effort}, an example of {days} days took {wait}.")
  days == 251 and wait < limit
}

fn main() -> u8 {
  passes = verdict_on_splitting(3_000, 1_000) is :survived(5_842)
    and shrinks_in_time(1_000, 10s)
    and shrinks_in_time(Options {}.shrink_effort, 60s)
  if passes { 0 } else { 1 }
}

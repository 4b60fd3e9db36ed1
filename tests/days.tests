// Samples with many goods, which are named d1, d2 and so on.

import paradoxes { Bundle, Claimant, Situation }

pub type Quotas = Situation<Bundle, Bundle>

pub fn days(count: Size) -> List<Text> { List.filled_by(count, at => "d{at + 1}") }

pub fn daily(count: Size, amount: Int) -> Bundle {
  Bundle { amounts: Map.of(days(count), day => (day, amount)) }
}

// Makes a situation in which everyone has the same request.
pub fn alike<R: Owned + Copy>(supply: Bundle, count: Size, request: R) -> Situation<Bundle, R> {
  claimants = List.filled_by(count, at => Claimant { name: "Team {at}", request })
  Situation { supply, claimants }
}

pub fn amount_used(team: Claimant<Bundle>, share: Bundle) -> Int {
  share.amounts.map((day, amount) => min(amount, team.request.amount(day))).sum()
}

pub fn up_to_equal_parts(quotas: Quotas) -> List<Bundle> {
  quotas.claimants.map(team => {
    var share = Bundle {}
    for day, amount in team.request.amounts {
      share.add(day, min(amount, quotas.supply.amount(day) / quotas.claimants.size))
    }

    share
  })
}

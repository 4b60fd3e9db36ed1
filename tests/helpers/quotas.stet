// Rules, valuations and samples for bundles. Where there are many goods, they're days that are
// named d1, d2 and so on.

import paradoxes { Bundle, Claimant, Situation }

pub type Quotas = Situation<Bundle, Bundle>

pub fn shifts(early: Int, late: Int) -> Bundle { Bundle([("early", early), ("late", late)]) }
pub fn units(bundle: Bundle) -> Int { bundle.amounts.values().sum() }

pub fn days(count: Size) -> List<Text> { List.filled_by(count, at => "d{at + 1}") }

pub fn daily(count: Size, amount: Int) -> Bundle {
  Bundle { amounts: Map.of(days(count), day => (day, amount)) }
}

pub fn with_days(take bundle: Bundle, amount: Int) -> Bundle {
  for day in days(20) { bundle.add(day, amount) }
  bundle
}

// Makes a situation in which everyone has the same request.
pub fn alike<R: Owned + Copy>(supply: Bundle, count: Size, request: R) -> Situation<Bundle, R> {
  claimants = List.filled_by(count, at => Claimant { name: "Team {at}", request })
  Situation { supply, claimants }
}

pub fn amount_used(team: Claimant<Bundle>, share: Bundle) -> Int {
  units_wanted(share, team.request)
}

pub fn units_wanted(share: Bundle, wants: Bundle) -> Int {
  share.amounts.map((day, amount) => min(amount, wants.amount(day))).sum()
}

pub fn up_to_equal_parts(quotas: Quotas) -> List<Bundle> {
  quotas.claimants.map(team => {
    var share = Bundle {}
    for day, amount in team.request.amounts {
      share.add(day, min(amount, quotas.supply.amount(day) / quotas.claimants.size))
    }

    share
  })
}

// Shares each scarce good in proportion to the requests, and otherwise meets them.
pub fn in_proportion(quotas: Quotas) -> List<Bundle> {
  var total = Bundle {}
  for team in quotas.claimants {
    for day, amount in team.request.amounts { total.add(day, amount) }
  }

  quotas.claimants.map(team => {
    var share = team.request
    for day, edit amount in share.amounts {
      supply = quotas.supply.amount(day)
      if total.amount(day) > supply { amount = amount * supply / total.amount(day) }
    }

    share
  })
}

// The claimants take turns to get the first free unit that they ask for, until nobody can get one.
pub fn take_turns(quotas: Quotas) -> List<Bundle> {
  var left = quotas.supply, shares = quotas.claimants.map(_ => Bundle {}), is_going = true
  while is_going {
    is_going = false
    for at, team in quotas.claimants {
      day = team.request.amounts.keys().first_where(
        each => left.amount(each) > 0 and shares[at].amount(each) < team.request.amount(each)
      ) else continue
      left.add(day, -1)
      shares[at].add(day, 1)
      is_going = true
    }
  }

  shares
}

// The days that a printed example names.
pub fn days_in(text: Str) -> Set<Text> {
  words = text.words().map(word => copy word.trim_chars(ascii_set("[],.")))
  Set.of(words.filter(word => word.strip_prefix("d")?.to_int() is not none))
}

// Rules, valuations and samples for a supply of one good.

import paradoxes { Claimant, Example, Scorecard, Situation }

pub type Budget = Situation<Int, Int>

pub data Refused {}

pub fn budget(supply: Int, requests: [Int]) -> Budget {
  names = ["Ann", "Bo", "Cy", "Di", "Ed", "Flo", "Gus", "Hal"]
  claimants =
    List.filled_by(requests.size, at => Claimant { name: names[at], request: requests[at] })
  Situation { supply, claimants }
}

pub fn city() -> Budget {
  Situation(120_000_000, [("Roads", 80_000_000), ("Schools", 55_000_000), ("Parks", 22_000_000)])
}

pub fn servers() -> Budget { Situation(100, [("Search", 90), ("Mail", 60), ("Wiki", 15)]) }

pub fn first_example(card: Scorecard<Int, Int>) -> Example<Int, Int> {
  :broken(example) = card.findings[0].verdict else panic("the property wasn't broken")
  example
}

pub fn more_is_better(_claimant: Claimant<Int>, share: Int) -> Int { share }
pub fn up_to_request(claimant: Claimant<Int>, share: Int) -> Int { min(share, claimant.request) }

// Ignores the requests, and keeps the remainder.
pub fn equal_parts(situation: Budget) -> List<Int> {
  situation.claimants.map(_ => situation.supply / situation.claimants.size)
}

pub fn as_requested(situation: Budget) -> List<Int> {
  situation.claimants.map(claimant => claimant.request)
}

pub fn first_come(situation: Budget) -> List<Int> {
  var left = situation.supply, shares = List<Int>()
  for claimant in situation.claimants {
    share = min(left, claimant.request)
    shares.push(share)
    left -= share
  }

  shares
}

// Grants each request in list order, in full if it fits and else not at all.
pub fn all_or_nothing(situation: Budget) -> List<Int> {
  var left = situation.supply, shares = List<Int>()
  for claimant in situation.claimants {
    share = if claimant.request <= left { claimant.request } else { 0 }
    shares.push(share)
    left -= share
  }

  shares
}

// Meets the requests if it can, and otherwise shares by largest remainders.
pub fn in_cents(situation: Budget) -> List<Int> {
  requests = as_requested(situation)
  if requests.sum() <= situation.supply { requests } else { largest_remainders(situation) }
}

// The first of two claimants gets the whole supply up to 15, and then loses a unit at a time.
pub fn tapering(situation: Budget) -> List<Int> {
  supply = situation.supply
  first = if supply <= 15 { supply } else { max(30 - supply, 8) }
  [first, supply - first]
}

// Hamilton's method. Ties go to whoever is listed first.
pub fn largest_remainders(situation: Budget) -> List<Int> {
  requests = as_requested(situation)
  total = requests.sum()
  if total == 0 { fail Refused {} }

  var shares = requests.map(request => request * situation.supply / total)
  var queue = List.filled_by(requests.size, at => at)
  queue.sort_by_int(at => -(requests[at] * situation.supply % total))
  for at in queue.first_items(situation.supply - shares.sum()) { shares[at] += 1 }
  shares
}

// Shares in proportion, but grants everything if anyone asks for more than 500.
pub fn yields_to_the_loudest(situation: Budget) -> List<Int> {
  requests = as_requested(situation)
  total = requests.sum()
  if total <= situation.supply or requests.any(request => request > 500) { return requests }
  requests.map(request => request * situation.supply / total)
}

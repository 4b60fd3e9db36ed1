// Compares two ways to share a pool of servers among teams that ask for more than there is.

import paradoxes { Allowances, Claimant, Options, Situation, probe }

// Both the supply and each request are a number of servers.
type Pool = Situation<Int, Int>

// Shares in proportion to the requests, and gives what's left to the largest remainders.
fn in_proportion(pool: Pool) -> List<Int> {
  requests = pool.claimants.map(team => team.request)
  total = requests.sum()
  if total <= pool.supply { return requests }

  var shares = requests.map(request => request * pool.supply / total)
  var queue = List.filled_by(requests.size, at => at)
  queue.sort_by(at => -(requests[at] * pool.supply % total))
  for at in queue.first_items(pool.supply - shares.sum()) { shares[at] += 1 }
  shares
}

// Deals one server at a time to each team that still wants one.
fn in_turns(pool: Pool) -> List<Int> {
  var shares = List.filled(pool.claimants.size, 0)
  var left = min(pool.supply, pool.claimants.sum(team => team.request))
  while left > 0 {
    for at, team in pool.claimants {
      if left > 0 and shares[at] < team.request {
        shares[at] += 1
        left -= 1
      }
    }
  }

  shares
}

// A team has no use for more servers than it really needs.
fn servers_used(team: Claimant<Int>, share: Int) -> Int { min(share, team.request) }

fn main() {
  samples = [
    Situation(100, [("Search", 90), ("Mail", 60), ("Wiki", 15)]),
    Situation(40, [("Search", 30), ("Mail", 30), ("Wiki", 8), ("Maps", 21)]),
  ]

  // A server can't be cut in two, so someone has to get the odd one, and it can change hands when
  // there are more. Measuring shows how far beyond that each paradox goes.
  allowances = Allowances { tie_breaking: 1, envy: 1, splitting: 1, more_supply: 1 }
  options = Options { allowances, measure: true }

  Console.print("IN PROPORTION\n{probe(in_proportion, samples, servers_used, options)}\n")
  Console.print("IN TURNS\n{probe(in_turns, samples, servers_used, options)}")
}

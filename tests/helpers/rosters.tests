// Rules that give out shifts by the claimants' rankings.

import paradoxes { Bundle, Claimant, Ranking, Situation }

pub type Roster = Situation<Bundle, Ranking>

// Nobody can work more than one shift, so a share is worth its best.
pub fn best_shift(claimant: Claimant<Ranking>, share: Bundle) -> Int {
  rank = claimant.request.goods.find_where(shift => share.amount(shift) > 0) else return 0
  claimant.request.goods.size - rank
}

// Serial dictatorship.
pub fn pick_in_turn(situation: Roster) -> List<Bundle> {
  var left = situation.supply, shares = situation.claimants.map(_ => Bundle {})
  for at, claimant in situation.claimants {
    shift = claimant.request.goods.first_where(wanted => left.amount(wanted) > 0) else continue
    left.add(shift, -1)
    shares[at].add(shift, 1)
  }

  shares
}

// The Boston mechanism.
pub fn first_choices_first(situation: Roster) -> List<Bundle> {
  var left = situation.supply, shares = situation.claimants.map(_ => Bundle {})
  for round in 0..situation.supply.amounts.size {
    for at, claimant in situation.claimants {
      shift = claimant.request.goods.get(round) else continue
      if shares[at].goods().is_empty() and left.amount(shift) > 0 {
        left.add(shift, -1)
        shares[at].add(shift, 1)
      }
    }
  }

  shares
}

// Whoever is willing to work this shift picks first.
pub fn volunteers_first(situation: Roster, shift: Str) -> List<Bundle> {
  queue = situation.claimants.sorted_by(claimant => not claimant.request.goods.has(shift))
  shares = pick_in_turn(Roster { ..situation, claimants: queue })
  situation.claimants.map(claimant => shares[queue.find(claimant) else panic("everyone queues")])
}

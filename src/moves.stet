// What a claimant may do in a situation: tell a lie, split in two or leave.

import ./change { Change }
import ./goods { Goods }
import ./outcome { Situation }
import ./request { Request }
import ./scorecard { Property, is_about }

// Every lie is tried with up to this many goods, which is enough for the days of a month. A bundle
// or a ranking has a lie for each pair of goods, and beyond this that takes too long.
pub const many_goods = 31

// What the claimant at this position may do in the trials of a property.
pub fn moves<G: Goods, R: Request>(
  property: Property,
  at: Size,
  situation: Situation<G, R>,
) -> List<Change<G, R>> {
  claim every change in result {
    change is :lie(actor, _) | :split(actor, _, _) | :leave(actor)
      and is_about(change, property)
      and change.is_honest(situation)
      and actor == at
  }

  match property {
    :no_gain_from_lying => lies(at, situation)
    :no_gain_from_splitting => splits(at, situation)
    :no_loss_from_departure => departures(at, situation)
    :no_envy | :no_favoritism | :no_loss_from_more => []
  }
}

fn lies<G: Goods, R: Request>(at: Size, situation: Situation<G, R>) -> List<Change<G, R>> {
  false_requests(at, situation).filter_map(lie => if lie.is_valid() { :lie(at, lie) } else { none })
}

// The lies that the claimant's request offers here, including any that aren't valid.
pub fn false_requests<G: Goods, R: Request>(at: Size, situation: Situation<G, R>) -> List<R> {
  var rivals = situation.claimants.map(claimant => claimant.request)
  truth = rivals.remove(at)
  wanted = situation.wanted_goods()
  unwanted = situation.supply.names().filter(good => not wanted.has(good))
  if wanted.size + unwanted.size > many_goods
      and truth.fewer_misstatements(rivals, wanted.keys() + unwanted) is some(fewer) {
    return fewer
  }

  // It can even pay to ask for a good that nobody wants.
  truth.misstatements(rivals) + unwanted.flat_map(good => truth.also_asking_for(good))
}

fn splits<G, R: Request>(at: Size, situation: Situation<G, R>) -> List<Change<G, R>> {
  situation.claimants[at].request.splits()
    .filter(((first, second)) => first.is_valid() and second.is_valid())
    .map(((first, second)) => :split(at, first, second))
}

// The last claimant never leaves, so a rule isn't asked to divide among nobody.
fn departures<G, R>(at: Size, situation: Situation<G, R>) -> List<Change<G, R>> {
  if situation.claimants.size > 1 { [:leave(at)] } else { [] }
}

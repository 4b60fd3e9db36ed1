// The experiments that are made on a situation.

import ./goods { Goods }
import ./moves { false_requests }
import ./orders { is_order }
import ./outcome { Claimant, Situation }
import ./request { Request }

// Each Size is a claimant's position before the change, unless it says otherwise.
pub type Change<G, R> =
  // Nothing changes, but the first claimant imagines having the second one's share.
  | compare(Size, Size)
  // The list holds each claimant's new position.
  | reorder(List<Size>)
  // The supply becomes this. In an example it's always larger, but the trial of an extra supply may
  // be a cut.
  | enlarge(G)
  // A claimant leaves, and the supply stays as it was.
  | leave(Size)
  // A claimant makes the first request, and a twin who is listed next makes the second.
  | split(Size, R, R)
  // A claimant makes this request in place of the true one.
  | lie(Size, R)

internal fn Change.applied_to<G: Copy, R: Copy>(
  self,
  situation: Situation<G, R>,
) -> Situation<G, R> {
  claim if self is not :reorder(_)
      or self is :reorder(positions) and is_order(positions, situation.claimants.size) {
    @leads(situation, result)
  }

  var changed = situation
  match self {
    :compare(_, _) => {}
    :reorder(positions) => for at, claimant in situation.claimants {
      changed.claimants[positions[at]] = claimant
    }
    :enlarge(supply) => changed.supply = supply
    :leave(leaver) => _ = changed.claimants.remove(leaver)
    :split(splitter, first, second) => {
      twin = Claimant { name: twin_name(situation.claimants, splitter), request: second }
      changed.claimants[splitter].request = first
      changed.claimants.insert(splitter + 1, twin)
    }
    :lie(liar, request) => changed.claimants[liar].request = request
  }

  changed
}

// Whether the second situation is the first with this change made, and no other.
internal spec fn Change.leads(self, before: Situation<G, R>, after: Situation<G, R>) -> Bool {
  (were, are) = (before.claimants, after.claimants)
  supply = if self is :enlarge(larger) { larger } else { before.supply }
  identical(after.supply, supply) and match self {
    :compare(_, _) | :enlarge(_) => identical(are, were)
    :reorder(positions) => are.size == were.size
      and is_order(positions, were.size)
      and every at, claimant in were { identical(are[positions[at]], claimant) }
    :leave(at) => at < were.size and identical(are, were.without(at))
    :split(at, first, second) => at < were.size
      and are.size == were.size + 1
      and identical(are[at + 1].request, second)
      and (every claimant in were { claimant.name != are[at + 1].name })
      and asks_instead(were, at, first, are.without(at + 1))
    :lie(at, request) => at < were.size and asks_instead(were, at, request, are)
  }
}

// Whether a claimant can only make the change if their request offers it.
internal fn Change.needs_an_offer(self) -> Bool { self is :lie(_, _) | :split(_, _, _) }

// The requests that a lie or a split makes.
internal fn Change.printed_requests<G, R: Request>(self) -> List<Text> {
  match self {
    :lie(_, request) => ["{request}"]
    :split(_, first, second) => ["{first}", "{second}"]
    :compare(_, _) | :reorder(_) | :enlarge(_) | :leave(_) => []
  }
}

// Whether a larger supply really is larger, and a lie or a split is a valid one that the request
// itself offers in this situation.
internal spec fn Change.is_honest<G: Goods, R: Request>(self, before: Situation<G, R>) -> Bool {
  match self {
    :enlarge(supply) => before.supply.is_less_than(supply)
    :split(at, first, second) => at < before.claimants.size
      and first.is_valid()
      and second.is_valid()
      and if before.claimants[at].request.splits() returns offered {
        any pair in offered { identical(pair, (first, second)) }
      }
    :lie(at, lie) => at < before.claimants.size
      and lie.is_valid()
      and if false_requests(at, before) returns offered {
        any each in offered { identical(each, lie) }
      }
    :compare(_, _) | :reorder(_) | :leave(_) => true
  }
}

// Whether the two lists differ only in that the claimant at this position makes this request.
spec fn asks_instead<R>(were: [Claimant<R>], at: Int, request: R, are: [Claimant<R>]) -> Bool {
  are.size == were.size and every each, claimant in are {
    claimant.name == were[each].name
      and identical(claimant.request, if each == at { request } else { were[each].request })
  }
}

// Whether the change could lead from one number of claimants to the other.
internal fn Change.fits(self, before: Size, after: Size) -> Bool {
  match self {
    :compare(envious, envied) => envious < before and envied < before and after == before
    :reorder(positions) =>
      positions.size == before and after == before and positions.all(at => at < after)
    :enlarge(_) => after == before
    :leave(at) => at < before and after == before - 1
    :split(at, _, _) => at < before and after == before + 1
    :lie(at, _) => at < before and after == before
  }
}

// Given the shares after the change, returns what goes to the claimant who was at this position
// before it. Returns none if they left.
internal fn Change.share_after<G: Goods, R>(self, at: Size, shares: [G]) -> G? {
  claim if result is some(share) {
    @hands_over(at, shares, share)
  } else {
    self is :leave(leaver) and leaver == at
  }

  match self {
    :compare(envious, envied) => shares[if at == envious { envied } else { at }]
    :reorder(positions) => shares[positions[at]]
    :leave(leaver) if at == leaver => none
    :leave(leaver) => shares[if at > leaver { at - 1 } else { at }]
    :split(splitter, _, _) if at == splitter => shares[at].plus(shares[at + 1])
    :split(splitter, _, _) => shares[if at > splitter { at + 1 } else { at }]
    :enlarge(_) | :lie(_, _) => shares[at]
  }
}

// Whether, of the shares after the change, this one goes to whoever was at this position before it.
internal spec fn Change.hands_over<G: Goods, R>(self, at: Int, shares: [G], share: G) -> Bool {
  if self is :leave(leaver) and at == leaver { return false }

  position = match self {
    :compare(envious, envied) => if at == envious { envied } else { at }
    :reorder(positions) => positions.get(at) else -1
    :leave(leaver) => if at < leaver { at } else { at - 1 }
    :split(splitter, _, _) => if at <= splitter { at } else { at + 1 }
    :enlarge(_) | :lie(_, _) => at
  }

  own = shares.get(position) else return false
  if self is :split(splitter, _, _) and at == splitter {
    shares.get(at + 1) is some(twins) and if own.plus(twins) returns both { identical(share, both) }
  } else {
    identical(share, own)
  }
}

// A rule may key its work by name, so a twin needs one that nobody has.
fn twin_name<R>(claimants: [Claimant<R>], at: Size) -> Text {
  var name = "{claimants[at].name}'s twin"
  while claimants.any(claimant => claimant.name == name) { name += "'s twin" }
  name
}

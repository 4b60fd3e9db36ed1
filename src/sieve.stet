// Proposes goods to leave out of an example. Its caller runs the rule without them, and accepts
// only what still shows the fault.

import ./change { Change }
import ./goods { Goods }
import ./outcome { Situation }
import ./request { Request }

// Goods that leave the supply and the requests together.
pub type Batch {
  goods: Set<Text>,
  // The names of the claimants whose requests don't lose them.
  spared: List<Text>,
}

// A round tries each half of the goods, then each quarter, and so on down to each single one. The
// rounds go on until one has changed nothing.
pub type Sieve {
  // Has a good once for each supply and request that names it.
  mentions: List<Text>,
  // At least this many goods have to stay.
  fewest: Size,
  // Every batch spares these claimants.
  spared: List<Text>,
  // What's left of this round, with the next batch last.
  batches: List<Batch> = [],
  needs_a_round: Bool = true,
}

pub fn Sieve.new(take mentions: List<Text>, fewest: Size, pinned: Text? = none) -> Sieve {
  Sieve { mentions, fewest, spared: if pinned is some(name) { [name] } else { [] } }
}

// Returns none once nothing is left to try.
pub fn Sieve.propose(edit self) -> Batch? {
  if @batches.is_empty() and @needs_a_round { @begin_round() }
  @batches.pop()
}

// Whether a batch that leaves these mentions is worth a trial.
pub fn Sieve.is_progress(self, mentions: [Text]) -> Bool {
  mentions.size < @mentions.size and Set.of(mentions).size >= @fewest
}

pub fn Sieve.accept(edit self, take mentions: List<Text>) {
  @mentions = mentions
  @needs_a_round = true
}

fn Sieve.begin_round(edit self) {
  @needs_a_round = false
  goods = Set.of(@mentions).keys()
  if goods.size <= @fewest { return }

  var width = goods.size
  while width > 1 {
    width = width.ceil_div(2)
    for chunk in goods.chunks(width) {
      @batches.push(Batch { goods: Set.of(chunk), spared: @spared })
    }
  }

  @batches.reverse()
}

pub fn mentions_in<G: Goods, R: Request>(situation: Situation<G, R>) -> List<Text> {
  situation.supply.names() + situation.claimants.flat_map(who => who.request.named_goods())
}

// A rule may expect the supply to name all that's asked for, so it goes on naming a good, with 0 of
// it, while a request or `also_wanted` does.
pub fn Batch.out_of<G: Goods, R: Request>(
  self,
  take situation: Situation<G, R>,
  also_wanted: [Text] = [],
) -> Situation<G, R> {
  for edit who in situation.claimants { who.request = @out_of_request(who.name, who.request) }
  var wanted = situation.wanted_goods()
  wanted.extend(also_wanted)
  situation.supply = situation.supply.lacking(@goods, wanted)
  situation
}

// Returns the same experiment without the goods, or none if it can't be made without them. Its
// requests are valid, but its lie or split may no longer be on offer.
pub fn Batch.out_of_trial<G: Goods, R: Request>(
  self,
  situation: Situation<G, R>,
  change: Change<G, R>,
) -> (Situation<G, R>, Change<G, R>)? {
  claim if result is some((start, same)) {
    (same.needs_an_offer() or same.is_honest(start))
      and start.claimants.size == situation.claimants.size
  }

  match change {
    :compare(_, _) | :reorder(_) | :leave(_) => (@out_of(situation), change)
    :enlarge(supply) => {
      start = @out_of(situation)
      larger = @out_of(Situation { ..situation, supply }).supply
      if start.supply.can_grow_to(larger) { (start, :enlarge(larger)) } else { none }
    }
    :lie(at, request) => {
      liar = situation.claimants[at]
      batch = @for_actor(liar.name, [liar.request, request])
      lie = batch.out_of_request(liar.name, request)
      (batch.out_of(situation, lie.named_goods()), :lie(at, lie))
    }
    :split(at, first, second) => {
      splitter = situation.claimants[at]
      batch = @for_actor(splitter.name, [splitter.request, first, second])
      parts = [first, second].map(part => batch.out_of_request(splitter.name, part))
      (
        batch.out_of(situation, parts.flat_map(part => part.named_goods())),
        :split(at, parts[0], parts[1]),
      )
    }
  }
}

// An actor's requests lose the goods together or not at all. Otherwise they'd differ in a new way.
fn Batch.for_actor<R: Request>(self, name: Str, requests: [R]) -> Batch {
  can_all_lose = requests.all(request => {
    not @out_of_request(name, request).named_goods().any(good => @goods.has(good))
  })

  if can_all_lose { self } else { Batch { goods: @goods, spared: @spared + [copy name] } }
}

fn Batch.out_of_request<R: Request>(self, name: Str, request: R) -> R {
  if @spared.has(name) { return request }
  smaller = request.without_goods(@goods)
  if smaller.is_valid() { smaller } else { request }
}

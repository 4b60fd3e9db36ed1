// Makes what a probe found small enough to follow by hand.

part shrink_sifting

import ./effort { Effort }
import ./example { Allowances, Example, Valuation, judge }
import ./goods { Flaw, Goods, added_supplies }
import ./keepers { Keepers, changes_values }
import ./moves { many_goods, moves }
import ./outcome { Audit, Impossible, Rule, Situation }
import ./request { Request }
import ./scorecard { Property, breaks }
import ./search { Search }
import ./shrinker { Shrinker }
import ./sieve { Sieve, mentions_in }

// With more claimants than this, only those whom the example is about are tried again. Otherwise a
// few searches that found nothing would use up all the effort.
const crowd = 16

// A search is cheap with this many goods, and may find a simpler paradox among them. So the last
// few only leave after the searches.
const few_goods = 3

// An example that's being made small.
type Shrinking<G: Goods, R: Request> {
  property: Property,
  allowances: Allowances,
  example: Example<G, R>,
  // The situation whose trials show the example. It may have another order or supply.
  sample: Situation<G, R>,
  // The extra supplies that those trials need.
  extras: List<G>,
  // What's left for sifting.
  effort: Effort,
}

// Whether the example is still real, and still breaks the same property.
spec fn Shrinking.follows<G: Goods, R: Request, E>(
  self,
  earlier: Shrinking<G, R>,
  rule: Rule<G, R, E>,
  value: Valuation<G, R>,
) -> Bool {
  @still_breaks(earlier)
    and if earlier.example.is_real(rule, value) { @example.is_real(rule, value) }
}

spec fn Shrinking.still_breaks(self, earlier: Shrinking<G, R>) -> Bool {
  @property == earlier.property
    and identical(@allowances, earlier.allowances)
    and if breaks(earlier.example, @property, @allowances) {
      breaks(@example, @property, @allowances)
    }
}

// Shrinks an example that this search found on the sample, in three stages. Idle goods are sifted
// out, which makes it cheap to search smaller samples, and then the goods are sifted again.
//
// The siftings share the effort. The searches get a copy of what the first one leaves, so the last
// one still takes place if they use it all.
pub fn shrink_example<G: Goods, R: Request, E>(
  take example: Example<G, R>,
  take sample: Situation<G, R>,
  search: Search<G>,
  edit audit: Audit<G, R>,
  rule: Rule<G, R, E>,
  value: Valuation<G, R>,
  effort: Size,
) -> Example<G, R> {
  claim if breaks(old example, search.property, search.allowances) {
    breaks(result, search.property, search.allowances)
  }

  claim if (old example).is_real(rule, value) { result.is_real(rule, value) }
  claim audit.follows(old audit, rule, Audit<G, R>.check returned none)

  var keepers = Keepers(example, value)
  var shrinking = Shrinking {
    property: search.property,
    allowances: search.allowances,
    example,
    sample,
    extras: search.extras,
    effort: Effort(effort),
  }

  shrinking.narrow_extras()
  shrinking.sift(few_goods, keepers.pinned(), edit audit, rule, value)
  shrinking.search_smaller(edit keepers, edit audit, rule, value)
  shrinking.sift_fully(keepers.pinned(), edit audit, rule, value)
  take shrinking.example
}

// Tries smaller and smaller versions of the sample. Each gets a whole search, since the very same
// lie or supply seldom works once the numbers have changed.
fn Shrinking.search_smaller<G: Goods, R: Request, E>(
  edit self,
  edit keepers: Keepers,
  edit audit: Audit<G, R>,
  rule: Rule<G, R, E>,
  value: Valuation<G, R>,
) {
  claim @follows(old self, rule, value)
  claim audit.follows(old audit, rule, Audit<G, R>.check returned none)

  // An extra supply has to lose the same goods as the sample, or a cut would no longer be smaller.
  @narrow_extras()

  unshrunk = copy @example
  var shrinker = Shrinker.new(@sample, involved_in(@example), keepers.pinned())
  var effort = copy @effort
  while not effort.is_spent() and shrinker.propose() is some(smaller) {
    invariant @follows(old self, rule, value)
    invariant audit.follows(old audit, rule, Audit<G, R>.check returned none)

    effort.spend(1)
    start = audit.run(smaller, rule) else continue
    (involved, is_crowded) = (involved_in(@example), start.shares.size > crowd)
    actors = start.situation.claimants.map(who => who.name).filter(name => {
      (not is_crowded or involved.has(name)) and keepers.may_act(name, unshrunk, value)
    })

    var search = Search<G>(@property, @allowances, @extras)
    found = search.find(edit audit, start, rule, value, who => actors.has(who.name))
    effort.spend(cost_of_listing(@example) + search.judged + search.skipped)

    @example = found else continue
    @sample = start.situation
    @narrow_extras()
    shrinker.accept(@sample, involved_in(@example))
  }
}

// Keeps just those of the example's supplies that the usual trials of the sample leave out. Once
// there are none, no extra supply comes back.
fn Shrinking.narrow_extras(edit self) {
  if @property != :no_loss_from_more { @extras.clear() }
  if @extras.is_empty() { return }

  own = @sample.supply
  shown = [@example.before.situation.supply, @example.after.situation.supply]
  @extras = added_supplies(shown, own, own.growth_paths(@sample.wanted_goods()))
}

// A claimant's lies or splits are all listed, however few of them are tried. With many goods that's
// slow, and takes about as long as one trial for each.
fn cost_of_listing<G: Goods, R: Request>(example: Example<G, R>) -> Int {
  if not example.change.needs_an_offer() { return 0 }
  max(example.before.situation.wanted_goods().size - many_goods, 0)
}

fn involved_in<G: Goods, R>(example: Example<G, R>) -> List<Text> {
  var names: List<Text> = [example.effects[example.subject].name]
  if example.change is :compare(_, other) | :leave(other) {
    names.push(example.effects[other].name)
  }

  names
}

// Has the stages of `shrink_example`, but tries each smaller situation just once.
pub fn shrink_impossible<G: Goods, R: Request, E>(
  take impossible: Impossible<G, R>,
  edit audit: Audit<G, R>,
  rule: Rule<G, R, E>,
  effort: Size,
) -> Impossible<G, R> {
  claim if (old impossible).is_real(rule) { result.is_real(rule) }

  var sifting = Effort(effort)
  impossible = sift_impossible(impossible, few_goods, edit audit, rule, edit sifting)

  var shrinker = Shrinker.new(impossible.situation, []), searching = copy sifting
  while not searching.is_spent() and shrinker.propose() is some(smaller) {
    searching.spend(1)
    found = audit.seek_impossible(smaller, rule) else continue
    if is_same_kind(found.flaw, impossible.flaw) {
      shrinker.accept(found.situation, [])
      impossible = found
    }
  }

  sift_impossible(impossible, 1, edit audit, rule, edit sifting)
}

fn sift_impossible<G: Goods, R: Request, E>(
  take impossible: Impossible<G, R>,
  fewest: Size,
  edit audit: Audit<G, R>,
  rule: Rule<G, R, E>,
  edit effort: Effort,
) -> Impossible<G, R> {
  claim if (old impossible).is_real(rule) { result.is_real(rule) }

  var sieve = Sieve.new(mentions_in(impossible.situation), fewest)
  while not effort.is_spent() and sieve.propose() is some(batch) {
    smaller = batch.out_of(impossible.situation)
    mentions = mentions_in(smaller)
    if not sieve.is_progress(mentions) { continue }

    effort.spend(1)
    found = audit.seek_impossible(smaller, rule) else continue
    if is_same_kind(found.flaw, impossible.flaw) {
      sieve.accept(mentions)
      impossible = found
    }
  }

  impossible
}

table is_same_kind(first: Flaw, second: Flaw) -> Bool {
  :wrong_count  | :wrong_count  => true
  :negative(_)  | :negative(_)  => true
  :overdrawn(_) | :overdrawn(_) => true
  _             | _             => false
}

// Makes what a probe found small enough to follow by hand.

import ./example { Effect, Example, Valuation, judge }
import ./goods { Flaw, Goods }
import ./keepers { Keepers, changes_values }
import ./moves { many_goods, moves }
import ./outcome { Audit, Claimant, Impossible, Rule, Situation }
import ./request { Request, valid_simpler }
import ./scorecard { breaks }
import ./search { Search }
import ./shrinker { Shrinker }
import ./sieve { Sieve, mentions_in }

// With more claimants than this, only those whom the example is about are tried again. Otherwise a
// few searches that found nothing would use up all the effort.
const crowd = 16

// A search is cheap with this many goods, and may find a simpler paradox among them. So the last
// few only leave after the searches.
const few_goods = 3

// Searches smaller and smaller versions of the sample that the example came from. Each gets a whole
// search, since the very same lie or supply seldom works once the numbers have changed. Idle goods
// leave first, to make those searches cheap, and again at the end, even if they used all the
// effort.
pub fn shrink_example<G: Goods, R: Request, E>(
  take example: Example<G, R>,
  take sample: Situation<G, R>,
  edit search: Search<G>,
  edit audit: Audit<G, R>,
  rule: Rule<G, R, E>,
  value: Valuation<G, R>,
  effort: Size,
) -> Example<G, R> {
  claim if breaks(old example, search.property, search.allowances) {
    breaks(result, search.property, search.allowances)
  }

  claim if (old example).is_real(rule, value) { result.is_real(rule, value) }
  claim audit.follows(old audit, rule, Audit<G, R>.check returned none)

  var keepers = Keepers(example, value)
  pinned = keepers.pinned()
  var left = effort
  example = sift_example(
    example,
    edit sample,
    few_goods,
    pinned,
    search,
    edit audit,
    rule,
    value,
    edit left,
  )

  // An extra supply has to lose the same goods as the sample, or a cut would no longer be smaller.
  search.extras = search.extras_in(example, sample)

  unshrunk = copy example
  var shrinker = Shrinker.new(sample, involved_in(example), pinned), overhead = 0
  while overhead + search.judged + search.skipped < left and shrinker.propose() is some(smaller) {
    overhead += 1
    start = audit.run(smaller, rule) else continue
    overhead += cost_of_listing(example)
    is_crowded = start.shares.size > crowd
    involved = involved_in(example)
    actors = start.situation.claimants.map(who => who.name).filter(name => {
      (not is_crowded or involved.has(name)) and keepers.may_act(name, unshrunk, value)
    })

    found = search.find(edit audit, start, rule, value, who => actors.has(who.name))
    example = found else continue
    search.extras = search.extras_in(example, start.situation)
    shrinker.accept(start.situation, involved_in(example))
  }

  example =
    sift_example(example, edit sample, 1, pinned, search, edit audit, rule, value, edit left)
  if pinned is none { return example }

  // A value that's all or nothing is only seen to follow the request once the shares have lost the
  // same goods.
  sifted = sift_example(example, edit sample, 1, none, search, edit audit, rule, value, edit left)
  kept = example.before.situation.claimants[example.subject].request
  if changes_values(kept, sifted.effects[sifted.subject], value) { sifted } else { example }
}

// Removes the goods that play no part in the example, from the sample too.
//
// A lie or a split that has lost some goods may not be on offer any more, and it's slow to find
// out. So this first removes all that it can, and checks just once. Only if that fails does it
// start again, and check after each removal.
fn sift_example<G: Goods, R: Request, E>(
  take example: Example<G, R>,
  edit sample: Situation<G, R>,
  fewest: Size,
  pinned: Text?,
  search: Search<G>,
  edit audit: Audit<G, R>,
  rule: Rule<G, R, E>,
  value: Valuation<G, R>,
  edit effort: Size,
) -> Example<G, R> {
  claim if breaks(old example, search.property, search.allowances) {
    breaks(result, search.property, search.allowances)
  }

  claim if (old example).is_real(rule, value) { result.is_real(rule, value) }
  claim audit.follows(old audit, rule, Audit<G, R>.check returned none)

  sieve = Sieve.new(mentions_of(example), fewest, pinned)
  if example.change.needs_an_offer() {
    var drafted = copy sample, left = copy effort
    draft = sift(example, edit drafted, sieve, true, search, edit audit, rule, value, edit left)
    if mentions_of(draft) == mentions_of(example) {
      effort = left
      return example
    }

    // Another move will do, since which twin gets an odd unit depends on the goods before it.
    var retry = Search<G>(search.property, search.allowances, [])
    subject = draft.effects[draft.subject].name
    checked = as_offered(draft, search, edit audit, rule, value).0
      else retry.find(edit audit, draft.before, rule, value, who => who.name == subject)
    if checked is some(found) {
      (sample, effort) = (drafted, left)
      return found
    }
  }

  sift(example, edit sample, sieve, false, search, edit audit, rule, value, edit effort)
}

// Repeats the example's own change with fewer goods, which takes one trial and not a whole search.
// A draft may end with a change that the claimant couldn't make.
fn sift<G: Goods, R: Request, E>(
  take example: Example<G, R>,
  edit sample: Situation<G, R>,
  take sieve: Sieve,
  is_draft: Bool,
  search: Search<G>,
  edit audit: Audit<G, R>,
  rule: Rule<G, R, E>,
  value: Valuation<G, R>,
  edit effort: Size,
) -> Example<G, R> {
  claim if breaks(old example, search.property, search.allowances) {
    breaks(result, search.property, search.allowances)
  }

  claim if (old example).is_real(rule, value) {
    result.before.comes_from(rule) and (is_draft or result.is_real(rule, value))
  }

  claim audit.follows(old audit, rule, Audit<G, R>.check returned none)

  while effort > 0 and sieve.propose() is some(batch) {
    (start, change) = batch.out_of_trial(example.before.situation, example.change) else continue
    changed = change.applied_to(start)
    mentions = mentions_in(start) + mentions_in(changed)
    if not sieve.is_progress(mentions) { continue }

    effort -= 1
    before = audit.run(start, rule) else continue
    after = audit.run(changed, rule) else continue
    repeated = judge(change, before, after, value, search.allowances) else continue
    if is_draft or not change.needs_an_offer() {
      example = repeated
    } else {
      (found, cost) = as_offered(repeated, search, edit audit, rule, value)
      effort -= min(cost, effort)
      example = found else continue
    }

    // Only these examples may start from another order or supply than the sample's.
    sample = if change is :reorder(_) | :enlarge(_) { batch.out_of(sample) } else { start }
    sieve.accept(mentions)
  }

  example
}

// Makes the draft again with a lie or a split that's really on offer, if there's one like its own.
// It also returns the effort that that took.
fn as_offered<G: Goods, R: Request, E>(
  draft: Example<G, R>,
  search: Search<G>,
  edit audit: Audit<G, R>,
  rule: Rule<G, R, E>,
  value: Valuation<G, R>,
) -> (Example<G, R>?, Int) {
  claim if result.0 is some(found) {
    breaks(found, search.property, search.allowances)
      and if draft.before.comes_from(rule) { found.is_real(rule, value) }
  }

  claim audit.follows(old audit, rule, Audit<G, R>.check returned none)

  (before, sought) = (draft.before, draft.change.printed_requests())
  var cost = cost_of_listing(draft)
  for change in moves(search.property, draft.subject, before.situation) {
    // A request needn't have `==`, so they're compared as they're printed.
    if change.printed_requests() != sought { continue }

    cost += 1
    after = audit.run(change.applied_to(before.situation), rule) else continue
    found = judge(change, before, after, value, search.allowances) else continue
    return (found, cost)
  }

  (none, cost)
}

// A claimant's lies or splits are all listed, however few of them are tried. With many goods that's
// slow, and takes about as long as one trial for each.
fn cost_of_listing<G: Goods, R: Request>(example: Example<G, R>) -> Int {
  if not example.change.needs_an_offer() { return 0 }
  max(example.before.situation.wanted_goods().size - many_goods, 0)
}

fn mentions_of<G: Goods, R: Request>(example: Example<G, R>) -> List<Text> {
  mentions_in(example.before.situation) + mentions_in(example.after.situation)
}

pub fn shrink_impossible<G: Goods, R: Request, E>(
  take impossible: Impossible<G, R>,
  edit audit: Audit<G, R>,
  rule: Rule<G, R, E>,
  effort: Size,
) -> Impossible<G, R> {
  claim if (old impossible).is_real(rule) { result.is_real(rule) }

  var left = effort
  impossible = sift_impossible(impossible, few_goods, edit audit, rule, edit left)

  var shrinker = Shrinker.new(impossible.situation, [])
  for _ in 0..left {
    smaller = shrinker.propose() else break
    found = audit.seek_impossible(smaller, rule) else continue
    if is_same_kind(found.flaw, impossible.flaw) {
      shrinker.accept(found.situation, [])
      impossible = found
    }
  }

  sift_impossible(impossible, 1, edit audit, rule, edit left)
}

fn sift_impossible<G: Goods, R: Request, E>(
  take impossible: Impossible<G, R>,
  fewest: Size,
  edit audit: Audit<G, R>,
  rule: Rule<G, R, E>,
  edit effort: Size,
) -> Impossible<G, R> {
  claim if (old impossible).is_real(rule) { result.is_real(rule) }

  var sieve = Sieve.new(mentions_in(impossible.situation), fewest)
  while effort > 0 and sieve.propose() is some(batch) {
    smaller = batch.out_of(impossible.situation)
    mentions = mentions_in(smaller)
    if not sieve.is_progress(mentions) { continue }

    effort -= 1
    found = audit.seek_impossible(smaller, rule) else continue
    if is_same_kind(found.flaw, impossible.flaw) {
      sieve.accept(mentions)
      impossible = found
    }
  }

  impossible
}

fn involved_in<G: Goods, R>(example: Example<G, R>) -> List<Text> {
  var names: List<Text> = [example.effects[example.subject].name]
  if example.change is :compare(_, other) | :leave(other) {
    names.push(example.effects[other].name)
  }

  names
}

table is_same_kind(first: Flaw, second: Flaw) -> Bool {
  :wrong_count  | :wrong_count  => true
  :negative(_)  | :negative(_)  => true
  :overdrawn(_) | :overdrawn(_) => true
  _             | _             => false
}

// Removes the goods that play no part in an example. The example's own change is repeated without
// them, which takes one trial and not a whole search.

part of shrink

// The example and its sample without one batch of goods. Its lie or split may not be on offer.
data Draft<G: Goods, R> { example: Example<G, R>, sample: Situation<G, R> }

// An example whose lie or split is on offer, if one was found, and the effort that went into
// looking.
data Remake<G: Goods, R> { example: Example<G, R>?, cost: Int }

// Whether the example is real, unless it has a lie or a split, which may not be on offer.
spec fn is_real_if_offered<G: Goods, R: Request, E>(
  example: Example<G, R>,
  rule: Rule<G, R, E>,
  value: Valuation<G, R>,
) -> Bool {
  example.before.comes_from(rule)
    and (example.change.needs_an_offer() or example.is_real(rule, value))
}

// Sifts down to a single good. A value that's all or nothing is only seen to follow the request
// once the shares have lost the same goods. So a pinned request is tried without them too, and
// loses them if that changes its claimant's values.
fn Shrinking.sift_fully<G: Goods, R: Request, E>(
  edit self,
  pinned: Text?,
  edit audit: Audit<G, R>,
  rule: Rule<G, R, E>,
  value: Valuation<G, R>,
) {
  claim @follows(old self, rule, value)
  claim audit.follows(old audit, rule, Audit<G, R>.check returned none)

  @sift(1, pinned, edit audit, rule, value)
  if pinned is none { return }

  var unpinned = copy self
  unpinned.sift(1, none, edit audit, rule, value)
  kept = @example.before.situation.claimants[@example.subject].request
  if changes_values(kept, unpinned.example.effects[unpinned.example.subject], value) {
    self = unpinned
  }
}

// Removes idle goods from the example and its sample, but leaves at least `fewest`.
//
// A lie or a split that has lost some goods may not be on offer any more, and it's slow to find
// out. So this first removes all that it can, and checks just once, for free. Only if that fails
// does it start again, with its effort restored, and check after each removal.
fn Shrinking.sift<G: Goods, R: Request, E>(
  edit self,
  fewest: Size,
  pinned: Text?,
  edit audit: Audit<G, R>,
  rule: Rule<G, R, E>,
  value: Valuation<G, R>,
) {
  claim @follows(old self, rule, value)
  claim audit.follows(old audit, rule, Audit<G, R>.check returned none)

  sieve = Sieve.new(mentions_of(@example), fewest, pinned)
  var unchecked = copy self
  unchecked.sift_unchecked(sieve, edit audit, rule, value)
  if mentions_of(unchecked.example) == mentions_of(@example) {
    @effort = unchecked.effort
  } else if unchecked.real_example(edit audit, rule, value) is some(example) {
    self = Shrinking { ..unchecked, example }
  } else {
    @sift_checking_offers(sieve, edit audit, rule, value)
  }
}

// Accepts every draft, so it may end with a lie or a split that the claimant couldn't make.
fn Shrinking.sift_unchecked<G: Goods, R: Request, E>(
  edit self,
  take sieve: Sieve,
  edit audit: Audit<G, R>,
  rule: Rule<G, R, E>,
  value: Valuation<G, R>,
) {
  claim @still_breaks(old self)
  claim if (old self).example.is_real(rule, value) { is_real_if_offered(@example, rule, value) }
  claim audit.follows(old audit, rule, Audit<G, R>.check returned none)

  while @next_draft(edit sieve, edit audit, rule, value) is some(draft) {
    sieve.accept(mentions_of(draft.example))
    (@example, @sample) = (draft.example, draft.sample)
  }
}

// Only accepts a draft if a lie or a split like its own is on offer.
fn Shrinking.sift_checking_offers<G: Goods, R: Request, E>(
  edit self,
  take sieve: Sieve,
  edit audit: Audit<G, R>,
  rule: Rule<G, R, E>,
  value: Valuation<G, R>,
) {
  claim @follows(old self, rule, value)
  claim audit.follows(old audit, rule, Audit<G, R>.check returned none)

  while @next_draft(edit sieve, edit audit, rule, value) is some(draft) {
    remake = @as_offered(draft.example, edit audit, rule, value)
    @effort.spend(remake.cost)
    @example = remake.example else continue
    @sample = draft.sample
    sieve.accept(mentions_of(draft.example))
  }
}

// Tries the sieve's batches, until the example still shows a paradox without one of them.
fn Shrinking.next_draft<G: Goods, R: Request, E>(
  edit self,
  edit sieve: Sieve,
  edit audit: Audit<G, R>,
  rule: Rule<G, R, E>,
  value: Valuation<G, R>,
) -> Draft<G, R>? {
  claim identical(self, Shrinking { ..old self, effort: @effort })
  claim if result is some(draft) and breaks(@example, @property, @allowances) {
    breaks(draft.example, @property, @allowances)
  }

  claim if result is some(draft) and is_real_if_offered(@example, rule, value) {
    is_real_if_offered(draft.example, rule, value)
  }

  claim audit.follows(old audit, rule, Audit<G, R>.check returned none)

  while not @effort.is_spent() and sieve.propose() is some(batch) {
    (start, change) = batch.out_of_trial(@example.before.situation, @example.change) else continue
    changed = change.applied_to(start)
    if not sieve.is_progress(mentions_in(start) + mentions_in(changed)) { continue }

    @effort.spend(1)
    before = audit.run(start, rule) else continue
    after = audit.run(changed, rule) else continue
    example = judge(change, before, after, value, @allowances) else continue

    // Only these examples may start from another order or supply than the sample's.
    sample = if change is :reorder(_) | :enlarge(_) { batch.out_of(@sample) } else { start }
    return Draft { example, sample }
  }

  none
}

// After an unchecked sifting, returns a real example that starts where this one does.
fn Shrinking.real_example<G: Goods, R: Request, E>(
  self,
  edit audit: Audit<G, R>,
  rule: Rule<G, R, E>,
  value: Valuation<G, R>,
) -> Example<G, R>? {
  claim if result is some(found) {
    (if breaks(@example, @property, @allowances) { breaks(found, @property, @allowances) })
      and if is_real_if_offered(@example, rule, value) { found.is_real(rule, value) }
  }

  claim audit.follows(old audit, rule, Audit<G, R>.check returned none)

  if not @example.change.needs_an_offer() { return @example }
  if @as_offered(@example, edit audit, rule, value).example is some(same) { return same }

  // Another move will do, since which twin gets an odd unit depends on the goods before it.
  subject = @example.effects[@example.subject].name
  var search = Search<G>(@property, @allowances, [])
  search.find(edit audit, @example.before, rule, value, who => who.name == subject)
}

// Makes the draft again with a lie or a split that's really on offer, if there's one like its own.
fn Shrinking.as_offered<G: Goods, R: Request, E>(
  self,
  draft: Example<G, R>,
  edit audit: Audit<G, R>,
  rule: Rule<G, R, E>,
  value: Valuation<G, R>,
) -> Remake<G, R> {
  claim if result.example is some(found) {
    breaks(found, @property, @allowances)
      and if draft.before.comes_from(rule) { found.is_real(rule, value) }
  }

  claim audit.follows(old audit, rule, Audit<G, R>.check returned none)

  (before, sought) = (draft.before, draft.change.printed_requests())
  var cost = cost_of_listing(draft)
  for change in moves(@property, draft.subject, before.situation) {
    // A request needn't have `==`, so they're compared as they're printed.
    if change.printed_requests() != sought { continue }

    cost += 1
    after = audit.run(change.applied_to(before.situation), rule) else continue
    example = judge(change, before, after, value, @allowances) else continue
    return Remake { example, cost }
  }

  Remake { example: none, cost }
}

fn mentions_of<G: Goods, R: Request>(example: Example<G, R>) -> List<Text> {
  mentions_in(example.before.situation) + mentions_in(example.after.situation)
}

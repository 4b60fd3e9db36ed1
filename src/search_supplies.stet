// The trials of a loss from more supply.

part of search

// For each supply of a path, what each claimant's share is worth, or none if it was skipped.
type PathValues = List<List<Int>?>

// Looks for a loss between any two supplies that can be judged, first along each path, then from
// one path to another, and then with the extra supplies. Each supply is one trial, however many
// others it's compared with.
fn Search.grow_supply<G: Goods, R: Request, E>(
  edit self,
  edit tally: Tally<G, R>,
  edit audit: Audit<G, R>,
  start: Outcome<G, R>,
  rule: Rule<G, R, E>,
  value: Valuation<G, R>,
) {
  proved require @property == :no_loss_from_more, tally.sizes.size == start.shares.size

  claim tally.follows(old tally, @property, @extras, @allowances, start, rule, value)
    and @has_counted(old self, tally, old tally)
  claim if not @can_stop(tally) {
    bound_every_pair(tally.sizes, @property, @extras, start, rule, value)
  }

  claim if survives(@property, @extras, start, rule, value, @allowances) {
    withstands(@extras, start, rule, value, @allowances)
  }

  claim audit.follows(old audit, rule, Audit<G, R>.check returned none)

  own = start.situation.supply
  paths = own.growth_paths(start.situation.wanted_goods())
  added = added_supplies(@extras, own, paths)
  prove every smaller: G {
    every larger: G {
      is_tried(:supplies(smaller, larger), @property, @extras, start.situation)
        == is_pair_among(smaller, larger, own, paths, added)
    }
  }

  proof extras_are_paired(@extras, paths, added, start, rule, value, @allowances)

  var values = List<PathValues>()
  for done, path in paths {
    invariant audit.follows(old audit, rule, Audit<G, R>.check returned none)
    invariant tally.follows(old tally, @property, @extras, @allowances, start, rule, value)
      and @has_counted(old self, tally, old tally)
    invariant values.size == done and every at in 0..done {
      bound_path(tally.sizes, paths[at], paths[at].size, start, rule, value)
        and values[at].size == paths[at].size
        and records(values[at], paths[at], start, rule, value)
    }

    invariant @judged > old @judged or every seen in values { are_skipped(seen) }

    values.push(@follow_path(edit tally, edit audit, start, rule, value, path))
    if @can_stop(tally) { return }
  }

  spec so_far = tally
  last = paths.size - 1
  for at in 0..last {
    invariant tally.follows(old tally, @property, @extras, @allowances, start, rule, value)
      and @has_counted(old self, tally, old tally)
    invariant tally.follows(so_far, @property, @extras, @allowances, start, rule, value)
      and every done in 0..at {
        bound_crossing(tally.sizes, paths[done], paths[last], start, rule, value)
      }

    @cross_paths(edit tally, paths[at], values[at], paths[last], values[last], start, rule, value)
    if @can_stop(tally) { return }
  }

  prove every path in paths { bound_path(tally.sizes, path, path.size, start, rule, value) }
  prove every smaller: G {
    every larger: G {
      if is_pair_among(smaller, larger, own, paths, []) {
        bound(tally.sizes, :supplies(smaller, larger), start, rule, value)
      }
    }
  } by {
    paths_are_all_pairs(tally.sizes, paths, smaller, larger, start, rule, value)
  }

  if not added.is_empty() {
    @try_added(edit tally, edit audit, added, paths, values, start, rule, value)
  }
}

// What a claimant's share is worth after this many steps of a path.
data Peak { steps: Size, value: Int }

// Compares what each claimant has at each supply with the most that they had before it. They can
// lose what an earlier step gave them without ever falling below where they started, and can lose
// it a little at a time. Returns the values at the supplies that were tried.
fn Search.follow_path<G: Goods, R: Request, E>(
  edit self,
  edit tally: Tally<G, R>,
  edit audit: Audit<G, R>,
  start: Outcome<G, R>,
  rule: Rule<G, R, E>,
  value: Valuation<G, R>,
  path: [G],
) -> PathValues {
  proved require @property == :no_loss_from_more, tally.sizes.size == start.shares.size
  proved require rises(start.situation.supply, path), is_tried_path(path, @extras, start.situation)

  claim tally.follows(old tally, @property, @extras, @allowances, start, rule, value)
    and @has_counted(old self, tally, old tally)
  claim @judged > old @judged or are_skipped(result)
  claim if not @can_stop(tally) {
    bound_path(tally.sizes, path, path.size, start, rule, value)
      and result.size == path.size
      and records(result, path, start, rule, value)
  }

  claim audit.follows(old audit, rule, Audit<G, R>.check returned none)

  var before = start, seen = PathValues()
  var peaks = values_in(start, value).map(first => Peak { steps: 0, value: first })
  for step, supply in path {
    invariant audit.follows(old audit, rule, Audit<G, R>.check returned none)
    invariant tally.follows(old tally, @property, @extras, @allowances, start, rule, value)
      and @has_counted(old self, tally, old tally)
    invariant @judged > old @judged or are_skipped(seen)
    invariant seen.size == step and records(seen, path, start, rule, value)
    invariant bound_path(tally.sizes, path, step, start, rule, value)
    invariant peaks.size == start.shares.size and are_peaks(peaks, path, step, start, rule, value)
    invariant if start.comes_from(rule) { before.comes_from(rule) }
    invariant identical(before.situation.claimants, start.situation.claimants)
    invariant every later in step..path.size { before.situation.supply.is_less_than(path[later]) }

    after = @run_trial(edit audit, :enlarge(supply), start, rule) else {
      prove is_record(none, supply, start, rule, value)
      seen.push(none)
      continue
    }

    was_broken = tally.is_broken()
    values = values_in(after, value)
    prove is_record(values, supply, start, rule, value)
    @weigh_step(edit tally, edit peaks, values, step, path, start, rule, value)
    spec weighed = tally
    if tally.is_broken() and not was_broken {
      found = judge(:enlarge(supply), before, after, value, @allowances)
      prove if found is some(at_hand) {
        is_evidence(at_hand, @property, @allowances, start, rule, value)
      }

      tally.example = found
    }

    prove tally.follows(weighed, @property, @extras, @allowances, start, rule, value)
    seen.push(values)
    if @can_stop(tally) { break }
    before = after
  }

  seen
}

// Given the values at one step of a path, tallies each claimant's loss since their peak.
fn Search.weigh_step<G: Goods, R: Request, E>(
  self,
  edit tally: Tally<G, R>,
  edit peaks: List<Peak>,
  values: List<Int>,
  step: Size,
  path: [G],
  start: Outcome<G, R>,
  rule: Rule<G, R, E>,
  value: Valuation<G, R>,
) {
  proved require @property == :no_loss_from_more,
    is_tried_path(path, @extras, start.situation),
    step < path.size
  proved require tally.sizes.size == values.size, peaks.size == values.size

  spec is_ready = is_record(values, path[step], start, rule, value)
    and are_peaks(old peaks, path, step, start, rule, value)

  claim if is_ready {
    tally.follows(old tally, @property, @extras, @allowances, start, rule, value)
  }

  claim if is_ready { are_peaks(peaks, path, step + 1, start, rule, value) }
  claim if is_ready { bound_step(tally.sizes, path, step, start, rule, value) }

  for at, now in values {
    // The peaks of the claimants who are done cover this step too.
    invariant peaks.size == values.size and every each, peak in peaks {
      if is_ready {
        is_peak(peak, each, path, if each < at { step + 1 } else { step }, start, rule, value)
      }
    }

    invariant every each in 0..at { peaks[each].value - values[each] <= tally.sizes[each] }

    loss = difference(peaks[at].value, now)
    if loss > tally.sizes[at] {
      tally.raise(at, loss, :supplies(supply_after(peaks[at].steps, start, path), path[step]))
    }

    if loss <= 0 { peaks[at] = Peak { steps: step + 1, value: now } }
  }
}

fn supply_after<G: Goods, R>(steps: Size, start: Outcome<G, R>, path: [G]) -> G {
  if steps == 0 { start.situation.supply } else { path[steps - 1] }
}

// Compares each added supply, in both directions, with all that were tried before it. A loss can
// lie between two of them, though neither shows one against the situation's own supply.
fn Search.try_added<G: Goods, R: Request, E>(
  edit self,
  edit tally: Tally<G, R>,
  edit audit: Audit<G, R>,
  added: [G],
  take paths: List<List<G>>,
  take values: List<PathValues>,
  start: Outcome<G, R>,
  rule: Rule<G, R, E>,
  value: Valuation<G, R>,
) {
  proved require tally.sizes.size == start.shares.size, have_same_sizes(values, paths)
  proved require are_tried_together(paths, added, @property, @extras, start.situation)
  proved require not is_listed(start.situation.supply, added)

  spec own = start.situation.supply
  spec is_ready = records_all(old values, old paths, start, rule, value)

  claim if is_ready {
    tally.follows(old tally, @property, @extras, @allowances, start, rule, value)
  }

  claim @has_counted(old self, tally, old tally)
  claim if is_ready
      and bound_together((old tally).sizes, old paths, [], start, rule, value)
      and not @can_stop(tally) {
    bound_together(tally.sizes, old paths, added, start, rule, value)
  }

  claim audit.follows(old audit, rule, Audit<G, R>.check returned none)

  // The situation's own supply goes first, so that it's the one that's shown if there's a tie.
  paths.insert(0, [start.situation.supply])
  values.insert(0, [values_in(start, value)])
  for done, supply in added {
    invariant audit.follows(old audit, rule, Audit<G, R>.check returned none)
    invariant tally.sizes.size == start.shares.size and have_same_sizes(values, paths)
    invariant @has_counted(old self, tally, old tally)
    invariant if is_ready {
      tally.follows(old tally, @property, @extras, @allowances, start, rule, value)
        and records_all(values, paths, start, rule, value)
    }

    invariant every each: G {
      (any path in paths { is_listed(each, path) })
        == (is_among(each, own, old paths) or is_listed(each, added[..done]))
    }

    invariant if is_ready and bound_together((old tally).sizes, old paths, [], start, rule, value) {
      bound_together(tally.sizes, old paths, added[..done], start, rule, value)
    }

    outcome = @run_trial(edit audit, :enlarge(supply), start, rule)
    alone: List<G> = [supply]
    seen: PathValues = [outcome.map(judged => values_in(judged, value))]
    prove is_record(seen[0], supply, start, rule, value)
    spec so_far = tally
    for at, path in paths {
      invariant tally.sizes.size == start.shares.size
      invariant outcome is not none or identical(tally, so_far)
      invariant if is_ready {
        tally.follows(so_far, @property, @extras, @allowances, start, rule, value)
      }

      invariant if is_ready {
        every earlier in paths[..at] {
          bound_crossing(tally.sizes, earlier, alone, start, rule, value)
            and bound_crossing(tally.sizes, alone, earlier, start, rule, value)
        }
      }

      @cross_paths(edit tally, path, values[at], alone, seen, start, rule, value)
      @cross_paths(edit tally, alone, seen, path, values[at], start, rule, value)
    }

    if @can_stop(tally) { return }
    paths.push(alone)
    values.push(seen)
  }
}

// Tallies the losses from each supply of the first path to each larger one of the second.
fn Search.cross_paths<G: Goods, R: Request, E>(
  self,
  edit tally: Tally<G, R>,
  first: [G],
  first_values: PathValues,
  second: [G],
  second_values: PathValues,
  start: Outcome<G, R>,
  rule: Rule<G, R, E>,
  value: Valuation<G, R>,
) {
  proved require tally.sizes.size == start.shares.size
  proved require first_values.size == first.size, second_values.size == second.size
  proved require every larger in second {
    every smaller in first {
      if smaller.is_less_than(larger) {
        is_tried(:supplies(smaller, larger), @property, @extras, start.situation)
      }
    }
  }

  spec are_records = records(first_values, first, start, rule, value)
    and records(second_values, second, start, rule, value)

  claim if are_records {
    tally.follows(old tally, @property, @extras, @allowances, start, rule, value)
  }

  claim if are_records {
    bound_crossing(tally.sizes, first, second, start, rule, value)
  }

  claim tally.sizes.size == start.shares.size
  claim if are_skipped(first_values) or are_skipped(second_values) { identical(tally, old tally) }

  for to, larger in second {
    invariant if are_records {
      bound_crossing(tally.sizes, first, second[..to], start, rule, value)
    }

    after = second_values[to] else continue
    spec so_far = tally
    for from, smaller in first {
      invariant if are_records {
        tally.follows(so_far, @property, @extras, @allowances, start, rule, value)
      }

      invariant if are_records {
        every earlier in first[..from] {
          if earlier.is_less_than(larger) {
            bound(tally.sizes, :supplies(earlier, larger), start, rule, value)
          }
        }
      }

      before = first_values[from] else continue
      prove if are_records {
        every at, own in before {
          size_in(:supplies(smaller, larger), at, start, rule, value) == own - after[at]
        }
      }

      if not (any_falls(before, after) and smaller.can_grow_to(larger)) { continue }
      spec until_now = tally
      for at, own in before {
        invariant if are_records {
          tally.follows(until_now, @property, @extras, @allowances, start, rule, value)
        }

        invariant every done in 0..at { before[done] - after[done] <= tally.sizes[done] }

        loss = difference(own, after[at])
        if loss > tally.sizes[at] { tally.raise(at, loss, :supplies(smaller, larger)) }
      }
    }
  }
}

fn any_falls(before: [Int], after: [Int]) -> Bool {
  claim result or every at, value in before { at < after.size and after[at] >= value }

  for at, value in before {
    if after[at] < value { return true }
  }

  false
}

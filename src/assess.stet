// Tries one property on all the samples, and makes its finding.

import ../paradoxes { Options }
import ./example { Allowances, Example, Valuation }
import ./goods { Goods }
import ./measurement { Measurement, Reading, are_all_zero, is_first_largest }
import ./outcome { Audit, Outcome, Rule, Situation }
import ./request { Request }
import ./scorecard { Finding, Property, Verdict, allowance_of, breaks }
import ./search { Search }
import ./shrink { shrink_example }
import ./survival { is_tried, survives, withstands }
import ./tally { Tally }
import ./worst { Lead, challenge }

// Each sample has an entry in `starts`, which is its own outcome, or none if that's impossible.
pub fn assess<G: Goods, R: Request, E>(
  property: Property,
  edit audit: Audit<G, R>,
  starts: [Outcome<G, R>?],
  rule: Rule<G, R, E>,
  value: Valuation<G, R>,
  options: Options,
  extras: [G],
) -> Finding<G, R> {
  claim result.property == property
  claim (result.verdict is not :broken(_))
    == all_survive(property, extras, starts, rule, value, options.allowances)

  claim if property == :no_loss_from_more and result.verdict is not :broken(_) {
    all_withstand(extras, starts, rule, value, options.allowances)
  }

  claim if result.verdict is :broken(found) { breaks(found, property, options.allowances) }

  claim if result.verdict is :broken(found) and are_starts(starts, rule) {
    found.is_real(rule, value)
  }

  claim if result.verdict is :broken(_) and are_starts(starts, rule) {
    any entry in starts {
      entry is some(start)
        and is_broken_on(start.situation, property, rule, value, options.allowances)
    }
  }

  claim if are_starts(starts, rule) { is_measured(result, starts, rule, value, options, extras) }
  claim audit.follows(old audit, rule, Audit<G, R>.check returned none)

  var verdict = Verdict<G, R>.untested, readings = List<Reading>()
  var lead: Lead<G, R>? = none
  for sample, entry in starts {
    invariant audit.follows(old audit, rule, Audit<G, R>.check returned none)
    invariant (verdict is not :broken(_))
      == all_survive(property, extras, starts[..sample], rule, value, options.allowances)
    invariant if verdict is :broken(found) { breaks(found, property, options.allowances) }
    invariant if verdict is :broken(found) and are_starts(starts, rule) {
      found.is_real(rule, value) and any earlier in starts {
        earlier is some(start)
          and is_broken_on(start.situation, property, rule, value, options.allowances)
      }
    }

    invariant if property == :no_loss_from_more and verdict is not :broken(_) {
      all_withstand(extras, starts[..sample], rule, value, options.allowances)
    }

    invariant readings.size == sample
    invariant if options.measure { are_exact(readings, property, extras, starts, rule, value) }
    invariant if lead is some(last) {
      is_first_largest(readings, last.sample, last.claimant, last.size)
        and starts[last.sample] is some(start)
        and is_tried(last.pair, property, extras, start.situation)
    } else {
      are_all_zero(readings)
    }

    start = entry else {
      readings.push(Reading {})
      continue
    }

    var trials = Search<G>(property, options.allowances, extras, options.measure)
    tally = trials.run(edit audit, start, rule, value, _ => true)
    sizes = if trials.judged > 0 { tally.sizes } else { none }
    reading = Reading { judged: trials.judged, skipped: trials.skipped, sizes }

    // A search that's measuring runs to the end, so its sizes are the largest.
    prove if options.measure { reading.is_exact(property, extras, start, rule, value) }
    readings.push(reading)
    challenge(edit lead, sample, tally)
    if verdict is :broken(_) { continue }

    small = small_example(trials, tally, edit audit, start, rule, value, options.shrink_effort)
      else continue
    verdict = :broken(small)
    if not options.measure { break }
  }

  judged = readings.sum(reading => reading.judged)
  if verdict is :untested and judged > 0 { verdict = :survived(judged) }

  skipped = readings.sum(reading => reading.skipped)
  if not options.measure { return Finding { property, verdict, skipped } }

  measured = Measurement {
    allowance: property.allowance_in(options.allowances),
    samples: readings,
    worst: lead.map(last => {
      start = starts[last.sample] else panic("only a sample that has a start is tried")
      last.worst_case(property, extras, edit audit, start, rule, value)
    }),
  }

  Finding { property, verdict, skipped, measurement: measured }
}

// Returns a shrunk example of the tally's first break, if it has one.
fn small_example<G: Goods, R: Request, E>(
  trials: Search<G>,
  tally: Tally<G, R>,
  edit audit: Audit<G, R>,
  start: Outcome<G, R>,
  rule: Rule<G, R, E>,
  value: Valuation<G, R>,
  effort: Size,
) -> Example<G, R>? {
  spec is_real =
    tally.is_real(trials.property, trials.extras, trials.allowances, start, rule, value)

  claim (result is not none) == tally.is_broken()
  claim if is_real and result is some(small) { breaks(small, trials.property, trials.allowances) }

  claim if is_real and result is some(small) and start.comes_from(rule) {
    small.is_real(rule, value)
      and is_broken_on(start.situation, trials.property, rule, value, trials.allowances)
  }

  claim audit.follows(old audit, rule, Audit<G, R>.check returned none)

  found = try trials.first_example(tally, edit audit, start, rule, value)
  shrink_example(found, start.situation, trials, edit audit, rule, value, effort)
}

pub spec fn are_starts<G: Goods, R, E>(starts: [Outcome<G, R>?], rule: Rule<G, R, E>) -> Bool {
  every entry in starts {
    if entry is some(start) { start.comes_from(rule) }
  }
}

pub spec fn is_measured<G: Goods, R: Request, E>(
  finding: Finding<G, R>,
  starts: [Outcome<G, R>?],
  rule: Rule<G, R, E>,
  value: Valuation<G, R>,
  options: Options,
  extras: [G],
) -> Bool {
  measured = finding.measurement else return not options.measure
  options.measure
    and measured.allowance == allowance_of(finding.property, options.allowances)
    and measured.samples.size == starts.size
    and are_exact(measured.samples, finding.property, extras, starts, rule, value)
    and if measured.worst is some(case) {
      is_first_largest(measured.samples, case.sample, case.claimant, case.size)
        and starts[case.sample] is some(start)
        and case.is_real(finding.property, start.situation, rule, value)
    } else {
      are_all_zero(measured.samples)
    }
}

spec fn are_exact<G: Goods, R: Request, E>(
  readings: [Reading],
  property: Property,
  extras: [G],
  starts: [Outcome<G, R>?],
  rule: Rule<G, R, E>,
  value: Valuation<G, R>,
) -> Bool {
  readings.size <= starts.size and every at, reading in readings {
    if starts[at] is some(start) {
      reading.is_exact(property, extras, start, rule, value)
    } else {
      reading.sizes is none
    }
  }
}

pub spec fn all_survive<G: Goods, R: Request, E>(
  property: Property,
  extras: [G],
  starts: [Outcome<G, R>?],
  rule: Rule<G, R, E>,
  value: Valuation<G, R>,
  allowances: Allowances,
) -> Bool {
  every entry in starts {
    if entry is some(start) { survives(property, extras, start, rule, value, allowances) }
  }
}

pub spec fn all_withstand<G: Goods, R: Request, E>(
  extras: [G],
  starts: [Outcome<G, R>?],
  rule: Rule<G, R, E>,
  value: Valuation<G, R>,
  allowances: Allowances,
) -> Bool {
  every entry in starts {
    if entry is some(start) { withstands(extras, start, rule, value, allowances) }
  }
}

pub spec fn is_broken_on<G: Goods, R: Request, E>(
  sample: Situation<G, R>,
  property: Property,
  rule: Rule<G, R, E>,
  value: Valuation<G, R>,
  allowances: Allowances,
) -> Bool {
  any found: Example<G, R> {
    found.starts_from(sample) and found.is_real(rule, value) and breaks(found, property, allowances)
  }
}

// Probes a rule that divides goods among claimants, and reports where it's unfair.

pub module

import ./src/amounts
import ./src/bundle
import ./src/change
import ./src/example { Valuation }
import ./src/goods { Goods }
import ./src/measurement { are_all_zero, is_first_largest }
import ./src/outcome { Audit, Rule }
import ./src/ranking
import ./src/request
import ./src/scorecard
import ./src/search { Search }
import ./src/shrink { shrink_example, shrink_impossible }
import ./src/survival { is_tried, survives, withstands }
import ./src/tally { Tally }
import ./src/worst { Lead, challenge }

// What a rule's author supplies.
pub type Situation<G, R> = outcome.Situation<G, R>
pub type Claimant<R> = outcome.Claimant<R>
pub type Bundle = bundle.Bundle
pub type Ranking = ranking.Ranking
pub trait Request = request.Request
pub type Property = scorecard.Property
pub type Allowances = example.Allowances
pub type Amount = amounts.Amount

// What they get back.
pub type Scorecard<G: Goods, R> = scorecard.Scorecard<G, R>
pub type Finding<G: Goods, R> = scorecard.Finding<G, R>
pub type Verdict<G: Goods, R> = scorecard.Verdict<G, R>
pub type TrialCount = scorecard.TrialCount
pub type Measurement<G: Goods, R> = measurement.Measurement<G, R>
pub type WorstCase<G: Goods, R> = worst.WorstCase<G, R>
pub type Reading = measurement.Reading
pub type Magnitude = example.Magnitude
pub type Example<G: Goods, R> = example.Example<G, R>
pub type Change<G, R> = change.Change<G, R>
pub type Outcome<G: Goods, R> = outcome.Outcome<G, R>
pub type Effect<G> = example.Effect<G>
pub type Holding<G> = example.Holding<G>
pub type Impossible<G, R> = outcome.Impossible<G, R>
pub type Flaw = goods.Flaw

pub data Options {
  properties: List<Property> = Property.all.list(),
  allowances: Allowances = Allowances {},
  // About how many trials may go into making each example small. With 0, it's left as it was found.
  shrink_effort: Size = 100_000,
  // Whether to run every trial, even after a break, and report how large the paradoxes are.
  measure: Bool = false,
}

// Each Size is a sample's position, unless it says otherwise, and each Text is a claimant's name.
pub type BadSamples =
  | empty
  | no_claimants(Size)
  | negative_supply(Size)
  | repeated_name(Size, Text)
  | invalid_request(Size, Text)
  // This is a position among the extra supplies.
  | negative_extra_supply(Size)

BadSamples is Shown {
  fn text(self) -> Text {
    match self {
      :empty => "there are no samples"
      :no_claimants(at) => "samples[{at}] has no claimants"
      :negative_supply(at) => "samples[{at}] has a negative supply"
      :repeated_name(at, name) => "samples[{at}] has two claimants named {name}"
      :invalid_request(at, name) => "samples[{at}] has an invalid request from {name}"
      :negative_extra_supply(at) => "extra_supplies[{at}] has a negative amount"
    }
  }
}

// Tries the rule on variations of the samples, whose requests are taken to be true.
//
// The rule returns one share for each claimant, in their order. It may fail to refuse a variation,
// and that trial is skipped. If it fails on a sample, so does the probe. `value` says how much a
// claimant values a share, and is never given a false request.
//
// Each of the `extra_supplies` is one more trial of a loss from more supply, on each sample whose
// own supply is smaller or larger. They aren't in Options, so that those suit any kind of goods.
pub fn probe<G: Goods, R: Request, E>(
  rule: Rule<G, R, E>,
  samples: [Situation<G, R>],
  value: Valuation<G, R>,
  options: Options = Options {},
  extra_supplies: [G] = [],
) -> Scorecard<G, R> fails BadSamples | E {
  // It only fails if the samples or the extra supplies are bad, or the rule refuses a sample.
  claim succeeds
    == (are_good(samples)
      and (every extra in extra_supplies { extra.covers([]) })
      and every sample in samples { rule(sample) succeeds })

  // The scorecard has just the properties that were chosen.
  claim if succeeds {
    result.findings.map(finding => finding.property) == options.properties
  }

  // A property is only called broken for a gain or a loss that the caller's allowances don't
  // excuse.
  claim if succeeds {
    every finding in result.findings {
      if finding.verdict is :broken(found) {
        scorecard.breaks(found, finding.property, options.allowances)
      }
    }
  }

  // An example's change was really made, the rule gives its shares, and they're valued by the
  // requests from before the change.
  claim if succeeds {
    every finding in result.findings {
      if finding.verdict is :broken(found) { found.is_real(rule, value) }
    }
  }

  // A property is only called broken for a paradox that starts from a sample, whose requests are
  // the true ones. A situation that the probe made up is never enough.
  claim if succeeds {
    every finding in result.findings {
      if finding.verdict is :broken(_) {
        any sample in samples {
          is_broken_on(sample, finding.property, rule, value, options.allowances)
        }
      }
    }
  }

  // An allocation that fails the check is reported, wherever it was met, and no other is.
  claim if succeeds {
    if result.impossible is some(found) {
      found.is_real(rule)
    } else {
      Audit<G, R>.check never returned none
    }
  }

  // A property is called broken just if some pair of its trials shows a size beyond its allowance,
  // on a sample whose own allocation is possible. Measuring makes no difference to that.
  claim if succeeds {
    every finding in result.findings {
      (finding.verdict is not :broken(_)) == every start: Outcome<G, R> {
        if start.comes_from(rule) and any sample in samples { identical(sample, start.situation) } {
          survives(finding.property, extra_supplies, start, rule, value, options.allowances)
        }
      }
    }
  }

  // A loss between a sample's supply and an extra one is never missed, whichever is the larger.
  claim if succeeds {
    every finding in result.findings {
      if finding.property == :no_loss_from_more and finding.verdict is not :broken(_) {
        every start: Outcome<G, R> {
          if start.comes_from(rule)
              and any sample in samples { identical(sample, start.situation) } {
            withstands(extra_supplies, start, rule, value, options.allowances)
          }
        }
      }
    }
  }

  // Getting less because there's less to share is never shown as a paradox.
  claim if succeeds {
    every finding in result.findings {
      if finding.property == :no_loss_from_more and finding.verdict is :broken(found) {
        found.before.situation.supply.is_less_than(found.after.situation.supply)
      }
    }
  }

  // There are measurements just if they were asked for, with a reading for each sample.
  claim if succeeds {
    every finding in result.findings {
      (finding.measurement is not none) == options.measure
        and if finding.measurement is some(measured) {
          measured.samples.size == samples.size
            and measured.allowance == scorecard.allowance_of(finding.property, options.allowances)
        }
    }
  }

  // No pair of trials shows a claimant a larger size than the one that's reported, and each size
  // above 0 is one that some pair shows. An impossible sample has no sizes.
  claim if succeeds {
    every finding in result.findings {
      if finding.measurement is some(measured) {
        every at, reading in measured.samples {
          (if reading.sizes is not none {
            rule(samples[at]) returns shares and outcome.is_possible(samples[at], shares)
          })
            and every start: Outcome<G, R> {
              if start.comes_from(rule) and identical(start.situation, samples[at]) {
                reading.is_exact(finding.property, extra_supplies, start, rule, value)
              }
            }
        }
      }
    }
  }

  // There's a worst case just if some size is above 0. It's the first of the largest, it's real,
  // and it starts from its own sample.
  claim if succeeds {
    every finding in result.findings {
      if finding.measurement is some(measured) {
        if measured.worst is some(case) {
          is_first_largest(measured.samples, case.sample, case.claimant, case.size)
            and case.is_real(finding.property, samples[case.sample], rule, value)
        } else {
          are_all_zero(measured.samples)
        }
      }
    }
  }

  check_samples(samples)
  if extra_supplies.find_where(extra => is_negative(extra)) is some(at) {
    fail BadSamples.negative_extra_supply(at)
  }

  // Each sample has a start, unless its own allocation is impossible.
  var audit = Audit<G, R>.new(), starts = List<Outcome<G, R>?>()
  spec fresh = audit
  for at, sample in samples {
    invariant audit.follows(fresh, rule, Audit<G, R>.check returned none)
    invariant starts.size == at and are_starts(starts, rule)
    invariant every done, entry in starts {
      if entry is some(start) {
        identical(samples[done], start.situation)
      } else {
        rule(samples[done]) returns shares and not outcome.is_possible(samples[done], shares)
      }
    }

    starts.push(audit.check(sample, rule(sample)))
  }

  var findings = List<Finding<G, R>>()
  for property in options.properties {
    invariant every finding in findings {
      (finding.verdict is not :broken(_))
        == all_survive(finding.property, extra_supplies, starts, rule, value, options.allowances)
    }

    invariant audit.follows(fresh, rule, Audit<G, R>.check returned none)

    invariant every finding in findings {
      if finding.property == :no_loss_from_more and finding.verdict is not :broken(_) {
        all_withstand(extra_supplies, starts, rule, value, options.allowances)
      }
    }

    // Each example is real when it's added, since every start comes from the rule.
    invariant every finding in findings {
      if finding.verdict is :broken(found) { found.is_real(rule, value) }
    }

    invariant every finding in findings {
      is_measured(finding, starts, rule, value, options, extra_supplies)
    }

    findings.push(assess(property, edit audit, starts, rule, value, options, extra_supplies))
  }

  first = copy audit.impossible
  impossible = first.map(found => shrink_impossible(found, edit audit, rule, options.shrink_effort))
  Scorecard { allocations: audit.checked, impossible, findings }
}

fn assess<G: Goods, R: Request, E>(
  property: Property,
  edit audit: Audit<G, R>,
  starts: [Outcome<G, R>?],
  rule: Rule<G, R, E>,
  value: Valuation<G, R>,
  options: Options,
  extras: [G],
) -> Finding<G, R> {
  claim result.property == property
  claim (result.verdict is not :broken(_))
    == all_survive(property, extras, starts, rule, value, options.allowances)

  claim if property == :no_loss_from_more and result.verdict is not :broken(_) {
    all_withstand(extras, starts, rule, value, options.allowances)
  }

  claim if result.verdict is :broken(found) {
    scorecard.breaks(found, property, options.allowances)
  }

  claim if result.verdict is :broken(found) and are_starts(starts, rule) {
    found.is_real(rule, value)
  }

  claim if result.verdict is :broken(_) and are_starts(starts, rule) {
    any entry in starts {
      entry is some(start)
        and is_broken_on(start.situation, property, rule, value, options.allowances)
    }
  }

  claim if are_starts(starts, rule) { is_measured(result, starts, rule, value, options, extras) }
  claim audit.follows(old audit, rule, Audit<G, R>.check returned none)

  var verdict = Verdict<G, R>.untested, readings = List<Reading>()
  var lead: Lead<G, R>? = none
  for sample, entry in starts {
    invariant audit.follows(old audit, rule, Audit<G, R>.check returned none)
    invariant (verdict is not :broken(_))
      == all_survive(property, extras, starts[..sample], rule, value, options.allowances)
    invariant if verdict is :broken(found) { scorecard.breaks(found, property, options.allowances) }
    invariant if verdict is :broken(found) and are_starts(starts, rule) {
      found.is_real(rule, value) and any earlier in starts {
        earlier is some(start)
          and is_broken_on(start.situation, property, rule, value, options.allowances)
      }
    }

    invariant if property == :no_loss_from_more and verdict is not :broken(_) {
      all_withstand(extras, starts[..sample], rule, value, options.allowances)
    }

    invariant readings.size == sample
    invariant if options.measure { are_exact(readings, property, extras, starts, rule, value) }
    invariant if lead is some(last) {
      is_first_largest(readings, last.sample, last.claimant, last.size)
        and starts[last.sample] is some(start)
        and is_tried(last.pair, property, extras, start.situation)
    } else {
      are_all_zero(readings)
    }

    start = entry else {
      readings.push(Reading {})
      continue
    }

    var trials = Search<G>(property, options.allowances, extras, options.measure)
    tally = trials.run(edit audit, start, rule, value, _ => true)
    sizes = if trials.judged > 0 { tally.sizes } else { none }
    reading = Reading { judged: trials.judged, skipped: trials.skipped, sizes }

    // A search that's measuring runs to the end, so its sizes are the largest.
    prove if options.measure { reading.is_exact(property, extras, start, rule, value) }
    readings.push(reading)
    challenge(edit lead, sample, tally)
    if verdict is :broken(_) { continue }

    small = small_example(trials, tally, edit audit, start, rule, value, options.shrink_effort)
      else continue
    verdict = :broken(small)
    if not options.measure { break }
  }

  judged = readings.sum(reading => reading.judged)
  if verdict is :untested and judged > 0 { verdict = :survived(judged) }

  skipped = readings.sum(reading => reading.skipped)
  if not options.measure { return Finding { property, verdict, skipped } }

  measured = Measurement {
    allowance: property.allowance_in(options.allowances),
    samples: readings,
    worst: lead.map(last => {
      start = starts[last.sample] else panic("only a sample that has a start is tried")
      last.worst_case(property, extras, edit audit, start, rule, value)
    }),
  }

  Finding { property, verdict, skipped, measurement: measured }
}

// Returns a shrunk example of the tally's first break, if it has one.
fn small_example<G: Goods, R: Request, E>(
  trials: Search<G>,
  tally: Tally<G, R>,
  edit audit: Audit<G, R>,
  start: Outcome<G, R>,
  rule: Rule<G, R, E>,
  value: Valuation<G, R>,
  effort: Size,
) -> Example<G, R>? {
  spec is_real =
    tally.is_real(trials.property, trials.extras, trials.allowances, start, rule, value)

  claim (result is not none) == tally.is_broken()
  claim if is_real and result is some(small) {
    scorecard.breaks(small, trials.property, trials.allowances)
  }

  claim if is_real and result is some(small) and start.comes_from(rule) {
    small.is_real(rule, value)
      and is_broken_on(start.situation, trials.property, rule, value, trials.allowances)
  }

  claim audit.follows(old audit, rule, Audit<G, R>.check returned none)

  found = try trials.first_example(tally, edit audit, start, rule, value)
  var retrials =
    Search<G>(trials.property, trials.allowances, trials.extras_in(found, start.situation))
  shrink_example(found, start.situation, edit retrials, edit audit, rule, value, effort)
}

spec fn are_starts<G: Goods, R, E>(starts: [Outcome<G, R>?], rule: Rule<G, R, E>) -> Bool {
  every entry in starts {
    if entry is some(start) { start.comes_from(rule) }
  }
}

spec fn is_measured<G: Goods, R: Request, E>(
  finding: Finding<G, R>,
  starts: [Outcome<G, R>?],
  rule: Rule<G, R, E>,
  value: Valuation<G, R>,
  options: Options,
  extras: [G],
) -> Bool {
  measured = finding.measurement else return not options.measure
  options.measure
    and measured.allowance == scorecard.allowance_of(finding.property, options.allowances)
    and measured.samples.size == starts.size
    and are_exact(measured.samples, finding.property, extras, starts, rule, value)
    and if measured.worst is some(case) {
      is_first_largest(measured.samples, case.sample, case.claimant, case.size)
        and starts[case.sample] is some(start)
        and case.is_real(finding.property, start.situation, rule, value)
    } else {
      are_all_zero(measured.samples)
    }
}

spec fn are_exact<G: Goods, R: Request, E>(
  readings: [Reading],
  property: Property,
  extras: [G],
  starts: [Outcome<G, R>?],
  rule: Rule<G, R, E>,
  value: Valuation<G, R>,
) -> Bool {
  readings.size <= starts.size and every at, reading in readings {
    if starts[at] is some(start) {
      reading.is_exact(property, extras, start, rule, value)
    } else {
      reading.sizes is none
    }
  }
}

spec fn all_survive<G: Goods, R: Request, E>(
  property: Property,
  extras: [G],
  starts: [Outcome<G, R>?],
  rule: Rule<G, R, E>,
  value: Valuation<G, R>,
  allowances: Allowances,
) -> Bool {
  every entry in starts {
    if entry is some(start) { survives(property, extras, start, rule, value, allowances) }
  }
}

spec fn all_withstand<G: Goods, R: Request, E>(
  extras: [G],
  starts: [Outcome<G, R>?],
  rule: Rule<G, R, E>,
  value: Valuation<G, R>,
  allowances: Allowances,
) -> Bool {
  every entry in starts {
    if entry is some(start) { withstands(extras, start, rule, value, allowances) }
  }
}

spec fn is_broken_on<G: Goods, R: Request, E>(
  sample: Situation<G, R>,
  property: Property,
  rule: Rule<G, R, E>,
  value: Valuation<G, R>,
  allowances: Allowances,
) -> Bool {
  any found: Example<G, R> {
    found.starts_from(sample)
      and found.is_real(rule, value)
      and scorecard.breaks(found, property, allowances)
  }
}

fn check_samples<G: Goods, R: Request>(samples: [Situation<G, R>]) fails BadSamples {
  claim succeeds == are_good(samples)

  if samples.is_empty() { fail :empty }
  for at, sample in samples {
    // With nobody to gain or lose, trials would be counted that couldn't have found anything.
    if sample.claimants.is_empty() { fail :no_claimants(at) }
    if is_negative(sample.supply) { fail :negative_supply(at) }

    var names = Set<Text>()
    for done, claimant in sample.claimants {
      invariant every name: Text {
        names.has(name) == any earlier in 0..done { sample.claimants[earlier].name == name }
      }

      invariant every earlier in 0..done { is_good_claimant(sample.claimants, earlier) }

      if names.has(claimant.name) { fail :repeated_name(at, claimant.name) }
      if not claimant.request.is_valid() { fail :invalid_request(at, claimant.name) }
      names.add(claimant.name)
    }
  }
}

// Only a negative supply is overdrawn when nothing is handed out.
fn is_negative<G: Goods>(supply: G) -> Bool { Goods.flaw(supply, []) is not none }

spec fn are_good<G: Goods, R: Request>(samples: [Situation<G, R>]) -> Bool {
  samples.size > 0 and every sample in samples {
    sample.claimants.size > 0
      and sample.supply.covers([])
      and every at in 0..sample.claimants.size { is_good_claimant(sample.claimants, at) }
  }
}

spec fn is_good_claimant<R: Request>(claimants: [Claimant<R>], at: Int) -> Bool {
  claimant = claimants.get(at) else return false
  claimant.request.is_valid()
    and every earlier in 0..at { claimants[earlier].name != claimant.name }
}

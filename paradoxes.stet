// Probes a rule that divides goods among claimants, and reports where it's unfair.

pub module

import ./src/amounts
import ./src/assess { all_survive, all_withstand, are_starts, assess, is_broken_on, is_measured }
import ./src/bundle
import ./src/change
import ./src/example { Valuation }
import ./src/goods { Goods }
import ./src/measurement { are_all_zero, is_first_largest }
import ./src/outcome { Audit, Rule }
import ./src/ranking
import ./src/request
import ./src/samples { are_good, check_extra_supplies, check_samples }
import ./src/scorecard
import ./src/shrink { shrink_impossible }
import ./src/survival { survives, withstands }
import ./src/worst

// What a rule's author supplies.
pub type Situation<G, R> = outcome.Situation<G, R>
pub type Claimant<R> = outcome.Claimant<R>
pub type Bundle = bundle.Bundle
pub type Ranking = ranking.Ranking
pub trait Request = request.Request
pub type Property = scorecard.Property
pub type Allowances = example.Allowances
pub type Amount = amounts.Amount

// What they get back.
pub type Scorecard<G: Goods, R> = scorecard.Scorecard<G, R>
pub type Finding<G: Goods, R> = scorecard.Finding<G, R>
pub type Verdict<G: Goods, R> = scorecard.Verdict<G, R>
pub type TrialCount = scorecard.TrialCount
pub type Measurement<G: Goods, R> = measurement.Measurement<G, R>
pub type WorstCase<G: Goods, R> = worst.WorstCase<G, R>
pub type Reading = measurement.Reading
pub type Magnitude = example.Magnitude
pub type Example<G: Goods, R> = example.Example<G, R>
pub type Change<G, R> = change.Change<G, R>
pub type Outcome<G: Goods, R> = outcome.Outcome<G, R>
pub type Effect<G> = example.Effect<G>
pub type Holding<G> = example.Holding<G>
pub type Impossible<G, R> = outcome.Impossible<G, R>
pub type Flaw = goods.Flaw

pub data Options {
  properties: List<Property> = Property.all.list(),
  allowances: Allowances = Allowances {},
  // About how many trials may go into making each example small. With 0, it's left as it was found.
  shrink_effort: Size = 100_000,
  // Whether to run every trial, even after a break, and report how large the paradoxes are.
  measure: Bool = false,
}

// Each Size is a sample's position, unless it says otherwise, and each Text is a claimant's name.
pub type BadSamples =
  | empty
  | no_claimants(Size)
  | negative_supply(Size)
  | repeated_name(Size, Text)
  | invalid_request(Size, Text)
  // This is a position among the extra supplies.
  | negative_extra_supply(Size)

BadSamples is Shown {
  fn text(self) -> Text {
    match self {
      :empty => "there are no samples"
      :no_claimants(at) => "samples[{at}] has no claimants"
      :negative_supply(at) => "samples[{at}] has a negative supply"
      :repeated_name(at, name) => "samples[{at}] has two claimants named {name}"
      :invalid_request(at, name) => "samples[{at}] has an invalid request from {name}"
      :negative_extra_supply(at) => "extra_supplies[{at}] has a negative amount"
    }
  }
}

// Tries the rule on variations of the samples, whose requests are taken to be true.
//
// The rule returns one share for each claimant, in their order. It may fail to refuse a variation,
// and that trial is skipped. If it fails on a sample, so does the probe. `value` says how much a
// claimant values a share, and is never given a false request.
//
// Each of the `extra_supplies` is one more trial of a loss from more supply, on each sample whose
// own supply is smaller or larger. They aren't in Options, so that those suit any kind of goods.
pub fn probe<G: Goods, R: Request, E>(
  rule: Rule<G, R, E>,
  samples: [Situation<G, R>],
  value: Valuation<G, R>,
  options: Options = Options {},
  extra_supplies: [G] = [],
) -> Scorecard<G, R> fails BadSamples | E {
  // It only fails if the samples or the extra supplies are bad, or the rule refuses a sample.
  claim succeeds
    == (are_good(samples)
      and (every extra in extra_supplies { extra.covers([]) })
      and every sample in samples { rule(sample) succeeds })

  // The scorecard has just the properties that were chosen.
  claim if succeeds {
    result.findings.map(finding => finding.property) == options.properties
  }

  // A property is only called broken for a gain or a loss that the caller's allowances don't
  // excuse.
  claim if succeeds {
    every finding in result.findings {
      if finding.verdict is :broken(found) {
        scorecard.breaks(found, finding.property, options.allowances)
      }
    }
  }

  // An example's change was really made, the rule gives its shares, and they're valued by the
  // requests from before the change.
  claim if succeeds {
    every finding in result.findings {
      if finding.verdict is :broken(found) { found.is_real(rule, value) }
    }
  }

  // A property is only called broken for a paradox that starts from a sample, whose requests are
  // the true ones. A situation that the probe made up is never enough.
  claim if succeeds {
    every finding in result.findings {
      if finding.verdict is :broken(_) {
        any sample in samples {
          is_broken_on(sample, finding.property, rule, value, options.allowances)
        }
      }
    }
  }

  // An allocation that fails the check is reported, wherever it was met, and no other is.
  claim if succeeds {
    if result.impossible is some(found) {
      found.is_real(rule)
    } else {
      Audit<G, R>.check never returned none
    }
  }

  // A property is called broken just if some pair of its trials shows a size beyond its allowance,
  // on a sample whose own allocation is possible. Measuring makes no difference to that.
  claim if succeeds {
    every finding in result.findings {
      (finding.verdict is not :broken(_)) == every start: Outcome<G, R> {
        if start.comes_from(rule) and any sample in samples { identical(sample, start.situation) } {
          survives(finding.property, extra_supplies, start, rule, value, options.allowances)
        }
      }
    }
  }

  // A loss between a sample's supply and an extra one is never missed, whichever is the larger.
  claim if succeeds {
    every finding in result.findings {
      if finding.property == :no_loss_from_more and finding.verdict is not :broken(_) {
        every start: Outcome<G, R> {
          if start.comes_from(rule)
              and any sample in samples { identical(sample, start.situation) } {
            withstands(extra_supplies, start, rule, value, options.allowances)
          }
        }
      }
    }
  }

  // Getting less because there's less to share is never shown as a paradox.
  claim if succeeds {
    every finding in result.findings {
      if finding.property == :no_loss_from_more and finding.verdict is :broken(found) {
        found.before.situation.supply.is_less_than(found.after.situation.supply)
      }
    }
  }

  // There are measurements just if they were asked for, with a reading for each sample.
  claim if succeeds {
    every finding in result.findings {
      (finding.measurement is not none) == options.measure
        and if finding.measurement is some(measured) {
          measured.samples.size == samples.size
            and measured.allowance == scorecard.allowance_of(finding.property, options.allowances)
        }
    }
  }

  // No pair of trials shows a claimant a larger size than the one that's reported, and each size
  // above 0 is one that some pair shows. An impossible sample has no sizes.
  claim if succeeds {
    every finding in result.findings {
      if finding.measurement is some(measured) {
        every at, reading in measured.samples {
          (if reading.sizes is not none {
            rule(samples[at]) returns shares and outcome.is_possible(samples[at], shares)
          })
            and every start: Outcome<G, R> {
              if start.comes_from(rule) and identical(start.situation, samples[at]) {
                reading.is_exact(finding.property, extra_supplies, start, rule, value)
              }
            }
        }
      }
    }
  }

  // There's a worst case just if some size is above 0. It's the first of the largest, it's real,
  // and it starts from its own sample.
  claim if succeeds {
    every finding in result.findings {
      if finding.measurement is some(measured) {
        if measured.worst is some(case) {
          is_first_largest(measured.samples, case.sample, case.claimant, case.size)
            and case.is_real(finding.property, samples[case.sample], rule, value)
        } else {
          are_all_zero(measured.samples)
        }
      }
    }
  }

  check_samples(samples)
  check_extra_supplies(extra_supplies)

  // Each sample has a start, unless its own allocation is impossible.
  var audit = Audit<G, R>.new(), starts = List<Outcome<G, R>?>()
  spec fresh = audit
  for at, sample in samples {
    invariant audit.follows(fresh, rule, Audit<G, R>.check returned none)
    invariant starts.size == at and are_starts(starts, rule)
    invariant every done, entry in starts {
      if entry is some(start) {
        identical(samples[done], start.situation)
      } else {
        rule(samples[done]) returns shares and not outcome.is_possible(samples[done], shares)
      }
    }

    starts.push(audit.check(sample, rule(sample)))
  }

  var findings = List<Finding<G, R>>()
  for property in options.properties {
    invariant every finding in findings {
      (finding.verdict is not :broken(_))
        == all_survive(finding.property, extra_supplies, starts, rule, value, options.allowances)
    }

    invariant audit.follows(fresh, rule, Audit<G, R>.check returned none)

    invariant every finding in findings {
      if finding.property == :no_loss_from_more and finding.verdict is not :broken(_) {
        all_withstand(extra_supplies, starts, rule, value, options.allowances)
      }
    }

    // Each example is real when it's added, since every start comes from the rule.
    invariant every finding in findings {
      if finding.verdict is :broken(found) { found.is_real(rule, value) }
    }

    invariant every finding in findings {
      is_measured(finding, starts, rule, value, options, extra_supplies)
    }

    findings.push(assess(property, edit audit, starts, rule, value, options, extra_supplies))
  }

  first = copy audit.impossible
  impossible = first.map(found => shrink_impossible(found, edit audit, rule, options.shrink_effort))
  Scorecard { allocations: audit.checked, impossible, findings }
}

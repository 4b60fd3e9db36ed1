// What a probe finds.

import ./amounts { Amount }
import ./example { Allowances, Example }
import ./goods { Goods }
import ./measurement { Measurement }
import ./outcome { Impossible }
import ./report
import ./request { Request }
import ./change { Change }

pub table Property       | title: Str {
  no_envy                | "No envy"
  no_favoritism          | "No favoritism by position"
  no_gain_from_lying     | "No gain from lying"
  no_gain_from_splitting | "No gain from splitting"
  no_loss_from_departure | "No loss from a departure"
  no_loss_from_more      | "No loss from more supply"
}

pub fn Property.allowance_in(self, allowances: Allowances) -> Amount {
  match self {
    :no_envy => allowances.envy
    :no_favoritism => allowances.tie_breaking
    :no_gain_from_lying => allowances.lying
    :no_gain_from_splitting => allowances.splitting
    :no_loss_from_departure => allowances.departure
    :no_loss_from_more => allowances.more_supply
  }
}

pub type TrialCount = Int where it >= 1

pub type Verdict<G: Goods, R> =
  // This many trials were judged, and none of them broke the property.
  | survived(TrialCount)
  | broken(Example<G, R>)
  // No trial could be judged.
  | untested

pub data Finding<G: Goods, R> {
  property: Property,
  verdict: Verdict<G, R>,
  // Trials that weren't judged, because the rule refused them or its shares were impossible.
  skipped: Int,
  // This is none unless the probe was measuring.
  measurement: Measurement<G, R>? = none,
}

pub data Scorecard<G: Goods, R> {
  // How many allocations were checked against their supply.
  allocations: Int,
  // One that failed the check, if any did.
  impossible: Impossible<G, R>?,
  // There's one for each chosen property, in the order that they were chosen.
  findings: List<Finding<G, R>>,
}

Scorecard<G: Goods, R: Request> is Shown {
  fn text(self) -> Text { report.scorecard_text(self) }
}

// Whether every allocation was possible, and every chosen property was tried and survived.
pub fn Scorecard.passed(self) -> Bool {
  @impossible is none and @findings.all(finding => finding.verdict is :survived(_))
}

// A property that wasn't chosen is untested.
pub fn Scorecard.verdict<G: Goods, R: Copy>(self, property: Property) -> Verdict<G, R> {
  @findings.first_where(finding => finding.property == property)?.verdict else :untested
}

// Returns none if the probe wasn't measuring, or the property wasn't chosen.
pub fn Scorecard.measurement<G: Goods, R: Copy>(self, property: Property) -> Measurement<G, R>? {
  @findings.first_where(finding => finding.property == property)?.measurement
}

// Whether the example is an experiment on this property, and shows that it doesn't hold.
pub spec fn breaks<G: Goods, R>(
  example: Example<G, R>,
  property: Property,
  allowances: Allowances,
) -> Bool {
  example.shows_harm(allowances) and is_about(example.change, property)
}

pub spec fn is_about<G, R>(change: Change<G, R>, property: Property) -> Bool {
  match property {
    :no_envy => change is :compare(_, _)
    :no_favoritism => change is :reorder(_)
    :no_gain_from_lying => change is :lie(_, _)
    :no_gain_from_splitting => change is :split(_, _, _)
    :no_loss_from_departure => change is :leave(_)
    :no_loss_from_more => change is :enlarge(_)
  }
}

pub spec fn allowance_of(property: Property, allowances: Allowances) -> Int {
  if property == :no_envy { return allowances.envy }
  if property == :no_favoritism { return allowances.tie_breaking }
  if property == :no_gain_from_lying { return allowances.lying }
  if property == :no_gain_from_splitting { return allowances.splitting }
  if property == :no_loss_from_departure { allowances.departure } else { allowances.more_supply }
}

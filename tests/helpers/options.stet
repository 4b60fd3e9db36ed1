import paradoxes { Allowances, Amount, Options, Property }

// Options for one property, with an allowance for that one alone. With an effort of 0, an example
// is left as it was found, so that a test can compare it with its sample.
pub fn only(
  property: Property,
  allowance: Amount = 0,
  measure: Bool = false,
  effort: Size = Options {}.shrink_effort,
) -> Options {
  allowances = match property {
    :no_envy => Allowances { envy: allowance }
    :no_favoritism => Allowances { tie_breaking: allowance }
    :no_gain_from_lying => Allowances { lying: allowance }
    :no_gain_from_splitting => Allowances { splitting: allowance }
    :no_loss_from_departure => Allowances { departure: allowance }
    :no_loss_from_more => Allowances { more_supply: allowance }
  }

  Options { properties: [property], allowances, shrink_effort: effort, measure }
}

// Finds the largest paradox of a property, over all the samples.

import ./example { Example, Magnitude, Valuation, example_about }
import ./goods { Goods }
import ./orders
import ./outcome { Audit, Outcome, Rule }
import ./request { Request }
import ./scorecard { Property }
import ./search { replay }
import ./tally { Pair, Tally }

pub data WorstCase<G: Goods, R> {
  // The sample's position, and the claimant's position in that sample.
  sample: Size,
  claimant: Size,
  size: Magnitude,
  // This is never shrunk, and its subject is that claimant.
  example: Example<G, R>,
}

// The worst case so far. Only the last one is made into an example.
pub data Lead<G, R> { sample: Size, claimant: Size, size: Magnitude, pair: Pair<G, R> }

// A tie stays with the earlier sample, and then with the claimant who is listed first.
pub fn challenge<G: Goods, R: Request>(edit lead: Lead<G, R>?, sample: Size, tally: Tally<G, R>) {
  for claimant, size in tally.sizes {
    if size <= (lead?.size else 0) { continue }
    pair = tally.pairs[claimant] else never
    lead = Lead { sample, claimant, size, pair: copy pair }
  }
}

// The start is the outcome of the lead's own sample.
pub fn Lead.worst_case<G: Goods, R: Request, E>(
  self,
  property: Property,
  edit audit: Audit<G, R>,
  start: Outcome<G, R>,
  rule: Rule<G, R, E>,
  value: Valuation<G, R>,
) -> WorstCase<G, R> {
  (change, before, after) = replay(edit audit, @pair, property, start, rule)
  subject = if @pair is :orders(from, _) {
    orders.positions(start.shares.size, from)[@claimant]
  } else {
    @claimant
  }

  example = example_about(subject, change, before, after, value)
  WorstCase { sample: @sample, claimant: @claimant, size: @size, example }
}

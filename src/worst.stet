// Finds the largest paradox of a property, over all the samples.

import ./example { Example, Magnitude, Valuation, example_of_size }
import ./goods { Goods }
import ./orders
import ./outcome { Audit, Outcome, Rule, Situation }
import ./request { Request }
import ./scorecard { Property, is_about }
import ./search { replay }
import ./survival { is_tried }
import ./tally { Pair, Tally }

pub data WorstCase<G: Goods, R> {
  // The sample's position, and the claimant's position in that sample.
  sample: Size,
  claimant: Size,
  size: Magnitude,
  // This is never shrunk, and its subject is that claimant.
  example: Example<G, R>,
}

// Whether the example is a real paradox of the property, of that size and for that claimant, and
// starts from this situation.
pub spec fn WorstCase.is_real<G: Goods, R: Request, E>(
  self,
  property: Property,
  situation: Situation<G, R>,
  rule: Rule<G, R, E>,
  value: Valuation<G, R>,
) -> Bool {
  opaque

  claimant = situation.claimants.get(@claimant) else return false
  subject = @example.before.situation.claimants.get(@example.subject) else return false
  @example.is_real(rule, value)
    and @example.starts_from(situation)
    and is_about(@example.change, property)
    and @example.has_size(@size)
    and identical(subject, claimant)
}

// The worst case so far. Only the last one is made into an example.
pub data Lead<G, R> { sample: Size, claimant: Size, size: Magnitude, pair: Pair<G, R> }

// Whether the lead is that of the first of these claimants to have the largest size among them.
spec fn Lead.tops<G: Goods, R: Request>(self, tally: Tally<G, R>, claimants: Int) -> Bool {
  @claimant < claimants <= tally.sizes.size
    and tally.sizes[@claimant] == @size
    and (tally.pairs[@claimant] is some(pair) and identical(pair, @pair))
    and every at in 0..claimants {
      tally.sizes[at] < @size or (tally.sizes[at] == @size and at >= @claimant)
    }
}

// A tie stays with the earlier sample, and then with the claimant who is listed first.
pub fn challenge<G: Goods, R: Request>(edit lead: Lead<G, R>?, sample: Size, tally: Tally<G, R>) {
  spec record = (old lead)?.size else 0

  claim if every size in tally.sizes { size <= record } {
    identical(lead, old lead)
  } else {
    lead is some(new)
      and new.sample == sample
      and new.size > record
      and new.tops(tally, tally.sizes.size)
  }

  for claimant, size in tally.sizes {
    invariant if every earlier in 0..claimant { tally.sizes[earlier] <= record } {
      identical(lead, old lead)
    } else {
      lead is some(new) and new.sample == sample and new.size > record and new.tops(tally, claimant)
    }

    if size <= (lead?.size else 0) { continue }
    pair = tally.pairs[claimant] else never
    lead = Lead { sample, claimant, size, pair: copy pair }
  }
}

// The start is the outcome of the lead's own sample.
pub fn Lead.worst_case<G: Goods, R: Request, E>(
  self,
  property: Property,
  extras: [G],
  edit audit: Audit<G, R>,
  start: Outcome<G, R>,
  rule: Rule<G, R, E>,
  value: Valuation<G, R>,
) -> WorstCase<G, R> {
  claim result.sample == @sample and result.claimant == @claimant and result.size == @size
  claim if start.comes_from(rule) and is_tried(@pair, property, extras, start.situation) {
    result.is_real(property, start.situation, rule, value)
  }

  claim audit.follows(old audit, rule, Audit<G, R>.check returned none)

  (change, before, after) = replay(edit audit, @pair, property, extras, start, rule)
  subject = if @pair is :orders(from, _) {
    orders.positions(start.shares.size, from)[@claimant]
  } else {
    @claimant
  }

  example = example_of_size(@size, subject, change, before, after, value)
    else panic("the pair had this size when it was first tried")
  WorstCase { sample: @sample, claimant: @claimant, size: @size, example }
}

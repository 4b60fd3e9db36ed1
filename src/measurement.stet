// How much a property's paradoxes matter.

import ./amounts { Amount }
import ./example { Allowances, Magnitude, Valuation }
import ./goods { Goods }
import ./outcome { Outcome, Rule }
import ./request { Request }
import ./scorecard { Property }
import ./survival { all_occur, bound_every_pair, survives }
import ./worst { WorstCase }

// What a property's trials showed on one sample.
pub data Reading {
  judged: Int = 0,
  skipped: Int = 0,
  // Each claimant's largest size, in the sample's order. It's none if no trial was judged.
  sizes: List<Magnitude>? = none,
}

// Whether each size is the largest that any pair of the property's trials shows for that claimant.
// If there are no sizes, no pair shows one.
pub spec fn Reading.is_exact<G: Goods, R: Request, E>(
  self,
  property: Property,
  extras: [G],
  start: Outcome<G, R>,
  rule: Rule<G, R, E>,
  value: Valuation<G, R>,
) -> Bool {
  opaque

  (@sizes is not none) == (@judged > 0)
    and if @sizes is some(sizes) {
      sizes.size == start.shares.size
        and bound_every_pair(sizes, property, extras, start, rule, value)
        and all_occur(sizes, property, extras, start, rule, value)
    } else {
      survives(property, extras, start, rule, value, Allowances {})
    }
}

// Whether this size is at this place in the readings, with none that's larger, and none as large in
// an earlier sample or for an earlier claimant.
pub spec fn is_first_largest(readings: [Reading], sample: Int, claimant: Int, size: Int) -> Bool {
  0 <= sample < readings.size
    and (readings[sample].sizes is some(own) and 0 <= claimant < own.size and own[claimant] == size)
    and every at, reading in readings {
      if reading.sizes is some(sizes) {
        every who, other in sizes {
          other < size or (other == size and (at > sample or (at == sample and who >= claimant)))
        }
      }
    }
}

pub spec fn are_all_zero(readings: [Reading]) -> Bool {
  every reading in readings {
    if reading.sizes is some(sizes) {
      every size in sizes { size == 0 }
    }
  }
}

pub data Measurement<G: Goods, R> {
  // The property's own allowance, which isn't subtracted from any size.
  allowance: Amount,
  // There's one for each sample, in the same order.
  samples: List<Reading>,
  // This is there if any size is above 0, even one that's excused.
  worst: WorstCase<G, R>?,
}

// How many claimants there are in the samples that have sizes.
pub fn Measurement.claimants(self) -> Int { @all_sizes().size }

// How many of those have a size beyond the allowance.
pub fn Measurement.beyond_allowance(self) -> Int { @all_sizes().count(size => size > @allowance) }

// Returns none if no sample has sizes.
pub fn Measurement.largest(self) -> Magnitude? { @all_sizes().max() }

fn Measurement.all_sizes(self) -> List<Magnitude> {
  @samples.flat_map(reading => reading.sizes else [])
}

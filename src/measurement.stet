// How much a property's paradoxes matter.

import ./amounts { Amount }
import ./example { Magnitude }
import ./goods { Goods }
import ./worst { WorstCase }

// What a property's trials showed on one sample.
pub data Reading {
  judged: Int = 0,
  skipped: Int = 0,
  // Each claimant's largest size, in the sample's order. It's none if no trial was judged.
  sizes: List<Magnitude>? = none,
}

pub data Measurement<G: Goods, R> {
  // The property's own allowance, which isn't subtracted from any size.
  allowance: Amount,
  // There's one for each sample, in the same order.
  samples: List<Reading>,
  // This is there if any size is above 0, even one that's excused.
  worst: WorstCase<G, R>?,
}

// How many claimants there are in the samples that have sizes.
pub fn Measurement.claimants(self) -> Int { @all_sizes().size }

// How many of those have a size beyond the allowance.
pub fn Measurement.beyond_allowance(self) -> Int { @all_sizes().count(size => size > @allowance) }

// Returns none if no sample has sizes.
pub fn Measurement.largest(self) -> Magnitude? { @all_sizes().max() }

fn Measurement.all_sizes(self) -> List<Magnitude> {
  @samples.flat_map(reading => reading.sizes else [])
}

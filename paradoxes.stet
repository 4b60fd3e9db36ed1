// Probes a rule that divides goods among claimants, and reports where it's unfair.

pub module

import ./src/bundle
import ./src/goods

pub type Bundle = bundle.Bundle
pub type Flaw = goods.Flaw

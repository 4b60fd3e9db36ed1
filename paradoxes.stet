// Probes a rule that divides goods among claimants, and reports where it's unfair.

pub module

import ./src/bundle
import ./src/goods
import ./src/outcome
import ./src/request

pub type Bundle = bundle.Bundle
pub type Flaw = goods.Flaw
pub type Claimant<R> = outcome.Claimant<R>
pub type Situation<G, R> = outcome.Situation<G, R>
pub trait Request = request.Request

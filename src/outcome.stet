// Runs the rule. Only this module can make an Outcome, so no property is ever judged on shares that
// haven't been checked against the supply.

import ./goods { Flaw, Goods }
import ./request { Request }

// The request holds all that the rule knows about a claimant, and the name tells them apart.
pub data Claimant<R> { name: Text, request: R }

pub data Situation<G, R> { supply: G, claimants: List<Claimant<R>> }

// Makes a situation from a supply and pairs of a name and a request.
pub fn Situation.new<G, R: Copy>(take supply: G, requests: [(Str, R)]) -> Situation<G, R> {
  Situation { supply, claimants: requests.map(((name, request)) => Claimant { name, request }) }
}

// The goods that anyone's request names.
internal fn Situation.wanted_goods<G, R: Request>(self) -> Set<Text> {
  Set.of(@claimants.flat_map(claimant => claimant.request.named_goods()))
}

// Returns one share for each claimant, in their order, or fails to refuse the situation.
pub type Rule<G, R, E> = pure fn(Situation<G, R>) -> List<G> fails E

// A situation, and shares that could really be handed out in it.
pub type Outcome<G: Goods, R> {
  pub readonly situation: Situation<G, R>,
  pub readonly shares: List<G>,
}
  claim @shares.size == @situation.claimants.size and @situation.supply.covers(@shares)

// Whether these are the shares that the rule gives.
pub spec fn Outcome.comes_from<G: Goods, R, E>(self, rule: Rule<G, R, E>) -> Bool {
  rule(@situation) returns shares and identical(shares, @shares)
}

// A situation, and shares that couldn't be handed out in it.
pub data Impossible<G, R> { situation: Situation<G, R>, shares: List<G>, flaw: Flaw }

// Whether the rule gives these shares, and they really are impossible.
pub spec fn Impossible.is_real<G: Goods, R, E>(self, rule: Rule<G, R, E>) -> Bool {
  rule(@situation) returns shares
    and identical(shares, @shares)
    and not is_possible(@situation, @shares)
}

pub spec fn is_possible<G: Goods, R>(situation: Situation<G, R>, shares: [G]) -> Bool {
  shares.size == situation.claimants.size and situation.supply.covers(shares)
}

// Counts the allocations that were checked, and keeps the first impossible one.
pub type Audit<G: Goods, R: Owned> {
  pub readonly checked: Int = 0,
  pub readonly impossible: Impossible<G, R>? = none,
}

pub fn Audit.new() -> Audit<G, R> { Audit {} }

// Whether the audit still holds the impossible allocation that it held earlier. If it held none, it
// has to hold a real one if a check has failed since, even one that another audit made.
pub spec fn Audit.follows<G: Goods, R: Owned, E>(
  self,
  earlier: Audit<G, R>,
  rule: Rule<G, R, E>,
  has_a_check_failed: Bool,
) -> Bool {
  if earlier.impossible is not none { return identical(@impossible, earlier.impossible) }
  if @impossible is some(found) { found.is_real(rule) } else { not has_a_check_failed }
}

// Returns none if the shares are impossible.
pub fn Audit.check(
  edit self,
  take situation: Situation<G, R>,
  take shares: List<G>,
) -> Outcome<G, R>? {
  spec passes = is_possible(old situation, old shares)

  claim (result is not none) == passes
  claim if result is some(outcome) {
    identical(outcome.situation, old situation) and identical(outcome.shares, old shares)
  }

  claim (@impossible is none) == (passes and old @impossible is none)
  claim @checked == old @checked + 1

  @checked += 1
  flaw = find_flaw(situation, shares) else return Outcome { situation, shares }
  if @impossible is none { @impossible = Impossible { situation, shares, flaw } }
  none
}

// Returns none if the rule refuses the situation, or its shares are impossible.
pub fn Audit.run<G: Goods, R: Owned, E>(
  edit self,
  take situation: Situation<G, R>,
  rule: Rule<G, R, E>,
) -> Outcome<G, R>? {
  claim (result is not none)
    == (rule(old situation) returns shares and is_possible(old situation, shares))
  claim if result is some(outcome) {
    identical(outcome.situation, old situation) and outcome.comes_from(rule)
  }

  shares = rule(situation) catch _ { return none }
  @check(situation, shares)
}

// Returns the rule's allocation if it's impossible. It's counted, and the caller keeps it.
pub fn Audit.seek_impossible<G: Goods, R: Owned, E>(
  edit self,
  take situation: Situation<G, R>,
  rule: Rule<G, R, E>,
) -> Impossible<G, R>? {
  var fresh = Audit<G, R>.new()
  _ = fresh.run(situation, rule)
  @checked += fresh.checked
  take fresh.impossible
}

fn find_flaw<G: Goods, R>(situation: Situation<G, R>, shares: [G]) -> Flaw? {
  if shares.size != situation.claimants.size { return :wrong_count }
  situation.supply.flaw(shares)
}

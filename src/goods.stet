// What can be divided, and the check that shares of it really exist.

import ./amounts
import ./bundle { Bundle }

// Why an allocation is impossible. A good's name is empty if the supply is a plain Int.
pub type Flaw =
  // There isn't exactly one share for each claimant.
  | wrong_count
  // The share at this position is below zero, which could hide an excess in the others.
  | negative(Size)
  // The shares of this good add up to more than its supply.
  | overdrawn(Text)

// The type of a supply and of its shares: an Int for one good, or a Bundle for several.
pub trait Goods: Owned + Copy + Shown {
  // Whether the shares could all be taken out of this supply.
  spec covers(self, shares: [Self]) -> Bool

  flaw(self, shares: [Self]) -> Flaw? uses nothing
    claim (result is none) == @covers(shares)

  plus(self, other: Self) -> Self uses nothing

  // Whether the other has more of some good, and less of none.
  spec is_less_than(self, other: Self) -> Bool

  can_grow_to(self, other: Self) -> Bool uses nothing
    claim result == @is_less_than(other)

  // Whether the other has just as much of each good, however it's written.
  spec has_amounts_of(self, other: Self) -> Bool

  matches(self, other: Self) -> Bool uses nothing
    claim result == @has_amounts_of(other)

  // The same amounts, in a form that only depends on them and on the model. A rule can see which
  // goods a bundle names, and in what order.
  written_like(self, model: Self) -> Self uses nothing
    claim result.has_amounts_of(self)

  // The goods that this supply names. A plain Int names none.
  names(self) -> List<Text> uses nothing

  // Ways for this supply to grow, in its own goods and those that are wanted. In each list, every
  // supply is larger than those before it. Only one in the last list can be larger than a supply in
  // another.
  growth_paths(self, wanted: Set<Text>) -> List<List<Self>> uses nothing
    claim every path in result { rises(self, path) }
    claim every from in 0..result.size {
      every to in 0..result.size - 1 { from == to or never_below(result[from], result[to]) }
    }

  // Smaller supplies, starting with half.
  smaller(self) -> List<Self> uses nothing

  // This supply with none of these goods, unless it has no others. It still names the wanted ones.
  lacking(self, goods: Set<Text>, wanted: Set<Text>) -> Self uses nothing
}

pub spec fn rises<G: Goods>(start: G, path: [G]) -> Bool {
  every at, supply in path {
    start.is_less_than(supply) and every earlier in 0..at { path[earlier].is_less_than(supply) }
  }
}

pub spec fn never_below<G: Goods>(path: [G], other: [G]) -> Bool {
  every supply in path {
    every each in other { not supply.is_less_than(each) }
  }
}

// The extra supplies that each add a trial, for a situation that has this supply and these paths.
pub fn added_supplies<G: Goods>(extras: [G], own: G, paths: [List<G>]) -> List<G> {
  claim every supply in result { own.is_less_than(supply) or supply.is_less_than(own) }

  // None is made up, and none that can be compared is left out unless it's tried anyway.
  claim every supply in result {
    any extra in extras { supply.has_amounts_of(extra) }
  }

  claim every extra in extras {
    if own.is_less_than(extra) or extra.is_less_than(own) {
      holds_amounts(result, extra) or any path in paths { holds_amounts(path, extra) }
    }
  }

  var added = List<G>()
  for extra in extras {
    if not (own.can_grow_to(extra) or extra.can_grow_to(own)) { continue }
    if has_match(added, extra) or paths.any(path => has_match(path, extra)) { continue }
    added.push(extra.written_like(own))
  }

  added
}

pub spec fn holds_amounts<G: Goods>(supplies: [G], sought: G) -> Bool {
  any supply in supplies { supply.has_amounts_of(sought) }
}

fn has_match<G: Goods>(supplies: [G], sought: G) -> Bool {
  claim result == holds_amounts(supplies, sought)

  supplies.any(supply => supply.matches(sought))
}

Int is Goods {
  spec fn covers(self, shares: [Int]) -> Bool {
    (every share in shares { share >= 0 }) and shares.sum() <= self
  }

  fn flaw(self, shares: [Int]) -> Flaw? {
    if shares.find_where(share => share < 0) is some(at) { return :negative(at) }
    if exceeds(shares, self) { :overdrawn("") } else { none }
  }

  fn plus(self, other: Int) -> Int {
    claim result == self + other

    self + other
  }

  spec fn is_less_than(self, other: Int) -> Bool { self < other }
  fn can_grow_to(self, other: Int) -> Bool { self < other }
  spec fn has_amounts_of(self, other: Int) -> Bool { self == other }
  fn matches(self, other: Int) -> Bool { self == other }
  fn written_like(self, _model: Int) -> Int { self }
  fn names(self) -> List<Text> { [] }
  fn growth_paths(self, _wanted: Set<Text>) -> List<List<Int>> { [amounts.growth(self)] }
  fn smaller(self) -> List<Int> { amounts.smaller(self) }
  fn lacking(self, _goods: Set<Text>, _wanted: Set<Text>) -> Int { self }
}

Bundle is Goods {
  spec fn covers(self, shares: [Bundle]) -> Bool {
    every good: Text {
      (every share in shares { share.amount(good) >= 0 })
        and shares.sum(share => share.amount(good)) <= @amount(good)
    }
  }

  fn flaw(self, shares: [Bundle]) -> Flaw? {
    if shares.find_where(share => share.amounts.any((_, amount) => amount < 0)) is some(at) {
      return :negative(at)
    }

    for at, share in shares {
      invariant every good: Text {
        @amounts.has(good) or every earlier in shares[..at] { earlier.amount(good) <= 0 }
      }

      if unknown_good(share, self) is some(good) { return :overdrawn(good) }
    }

    for good, supply in @amounts {
      if exceeds(shares.map(share => share.amount(good)), supply) { return :overdrawn(good) }
    }

    prove every good: Text { shares.sum(share => share.amount(good)) <= @amount(good) } by {
      if not @amounts.has(good) { sum_le(shares, share => share.amount(good), _ => 0) }
    }

    none
  }

  fn plus(self, other: Bundle) -> Bundle {
    claim every good: Text { result.amount(good) == @amount(good) + other.amount(good) }

    var sum = self
    for good, amount in other.amounts { sum.add(good, amount) }
    sum
  }

  spec fn is_less_than(self, other: Bundle) -> Bool {
    (every good: Text { @amount(good) <= other.amount(good) })
      and any good: Text { @amount(good) < other.amount(good) }
  }

  fn can_grow_to(self, other: Bundle) -> Bool {
    not has_more_of_any(self, other) and has_more_of_any(other, self)
  }

  spec fn has_amounts_of(self, other: Bundle) -> Bool {
    every good: Text { @amount(good) == other.amount(good) }
  }

  fn matches(self, other: Bundle) -> Bool {
    not has_more_of_any(self, other) and not has_more_of_any(other, self)
  }

  fn written_like(self, model: Bundle) -> Bundle {
    var same = Bundle {}
    for good in model.amounts.keys() + @amounts.keys().sorted() {
      if model.amounts.has(good) or @amount(good) != 0 { same.amounts[good] = @amount(good) }
    }

    same
  }

  fn names(self) -> List<Text> { @amounts.keys() }

  // Each good grows on its own, and then they all grow together.
  fn growth_paths(self, wanted: Set<Text>) -> List<List<Bundle>> {
    goods = Set.of(@amounts.keys()).union(wanted).keys()
    var paths = each_grown_alone(self, goods)
    prove every good: Text { @amount(good) >= 0 } by {
      if @amounts.has(good) { prove goods.has(good) }
    }

    stocked = @goods()
    prove if stocked.size > 1 {
      stocked[0] != stocked[1] and @amount(stocked[0]) > 0 and @amount(stocked[1]) > 0
    }

    together = if stocked.size > 1 { grown_together(self) } else { [] }
    prove every at in 0..paths.size { never_below(together, paths[at]) }
    paths.push(together)
    paths
  }

  fn smaller(self) -> List<Bundle> { @reductions() }
  fn lacking(self, goods: Set<Text>, wanted: Set<Text>) -> Bundle { @omitting(goods, wanted) }
}

fn has_more_of_any(bundle: Bundle, other: Bundle) -> Bool {
  claim result == any good: Text { bundle.amount(good) > other.amount(good) }

  bundle.amounts.any((good, amount) => amount > other.amount(good))
    or other.amounts.any((good, amount) => bundle.amount(good) > amount)
}

fn each_grown_alone(supply: Bundle, goods: [Text]) -> List<List<Bundle>> {
  claim result.size == goods.size and every at, good in goods {
    supply.amount(good) >= 0 and rises(supply, result[at]) and only_grows(supply, good, result[at])
  }

  var paths = List<List<Bundle>>()
  for good in goods { paths.push(grown_alone(supply, good)) }
  paths
}

spec fn only_grows(supply: Bundle, good: Str, path: [Bundle]) -> Bool {
  every grown in path {
    grown.amount(good) > supply.amount(good)
      and every other: Text { other == good or grown.amount(other) == supply.amount(other) }
  }
}

fn grown_alone(supply: Bundle, good: Str) -> List<Bundle> {
  claim supply.amount(good) >= 0 and rises(supply, result) and only_grows(supply, good, result)

  larger = amounts.growth(supply.amount(good))
  path = larger.map(amount => supply.with_amount(good, amount))
  prove every at, grown in path {
    grown.amount(good) == larger[at]
      and every other: Text { other == good or grown.amount(other) == supply.amount(other) }
  }

  path
}

fn grown_together(supply: Bundle) -> List<Bundle> {
  claim if (every good: Text { supply.amount(good) >= 0 })
      and any good: Text { supply.amount(good) > 0 } {
    rises(supply, result)
  }

  claim every grown in result {
    every good: Text {
      supply.amount(good) <= 0 or grown.amount(good) > supply.amount(good)
    }
  }

  doubled = supply.times(2) else return []
  tripled = supply.times(3) else return [doubled]
  [doubled, tripled]
}

// Returns a good that the share has some of, though the supply doesn't name it.
fn unknown_good(share: Bundle, supply: Bundle) -> Text? {
  claim if result is some(good) {
    share.amount(good) > 0 and not supply.amounts.has(good)
  } else {
    every good: Text { share.amount(good) <= 0 or supply.amounts.has(good) }
  }

  for good, amount in share.amounts {
    if amount > 0 and not supply.amounts.has(good) { return good }
  }

  none
}

// The total is wide, since a faulty rule may return shares of any size.
fn exceeds(amounts: [Int], supply: Int) -> Bool {
  claim result == (amounts.sum() > supply)

  var total: i128 = 0
  for amount in amounts { total += amount }
  total > supply
}

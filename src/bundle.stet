// Whole amounts of several named goods, for a supply, a share or a request.

import ./amounts { smaller }

pub data Bundle { amounts: Map<Text, Int> = Map() }

// Makes a bundle from pairs such as ("early", 2). A good that's named twice gets the sum.
pub fn Bundle.new(pairs: [(Str, Int)]) -> Bundle {
  var bundle = Bundle {}
  for (good, amount) in pairs { bundle.add(good, amount) }
  bundle
}

// A bundle has 0 of any good that it doesn't name.
pub fn Bundle.amount(self, good: Str) -> Int { @amounts.get(good) else 0 }

pub fn Bundle.add(edit self, good: Str, amount: Int) { @amounts.get_or_insert(good, 0) += amount }

// The goods that the bundle has some of.
pub fn Bundle.goods(self) -> List<Text> { @amounts.keys().filter(good => @amount(good) > 0) }

internal fn Bundle.with_amount(take self, good: Str, amount: Int) -> Bundle {
  @amounts[good] = amount
  self
}

internal fn Bundle.minus(take self, other: Bundle) -> Bundle {
  claim every good: Text {
    result.amount(good) == (old self).amount(good) - other.amount(good)
  }

  for good, amount in other.amounts { @add(good, -amount) }
  self
}

// Rounds up, so that no good disappears.
internal fn Bundle.halved(self) -> Bundle {
  var half = Bundle {}
  for good, amount in @amounts { half.add(good, amount - amount / 2) }
  half
}

// Rounds the odd amounts up and down in turn, so that the total is halved too.
internal fn Bundle.halved_evenly(self) -> Bundle {
  var half = Bundle {}, rounds_up = true
  for good, amount in @amounts {
    half.add(good, if rounds_up { amount - amount / 2 } else { amount / 2 })
    if amount % 2 == 1 { rounds_up = not rounds_up }
  }

  half
}

// Returns none if an amount would be too large for an Int.
internal fn Bundle.times(self, factor: Int) -> Bundle? {
  claim if result is some(product) {
    every good: Text { product.amount(good) == @amount(good) * factor }
  }

  var product = Bundle {}
  for good, amount in @amounts { product.add(good, try amount.checked_mul(factor)) }
  product
}

// Returns smaller bundles, starting with half. None of them is empty.
internal fn Bundle.reductions(self) -> List<Bundle> {
  (goods, half) = (@goods(), @halved())
  var reduced = List<Bundle>()
  if half != self { reduced.push(half) }
  for good in goods {
    if goods.size > 1 { reduced.push(@with_amount(good, 0)) }
    for amount in smaller(@amount(good)) {
      less = @with_amount(good, amount)
      if less != half { reduced.push(less) }
    }
  }

  reduced
}

// Has none of these goods, and only names those of them that are `still_named`. If that would empty
// the bundle, it stays as it is.
internal fn Bundle.omitting(self, goods: Set<Text>, still_named: Set<Text>) -> Bundle {
  var rest = Bundle {}
  for good, amount in @amounts {
    if not goods.has(good) {
      rest.add(good, amount)
    } else if still_named.has(good) {
      rest.add(good, 0)
    }
  }

  if rest.goods().is_empty() and not @goods().is_empty() { self } else { rest }
}

Bundle is Shown {
  fn text(self) -> Text {
    parts =
      @amounts.filter_map((good, amount) => if amount != 0 { "{amount} {good}" } else { none })
    if parts.is_empty() { "nothing" } else { parts.join(" + ") }
  }
}

expect "{Bundle([("early", 2), ("late", 0), ("night", 1), ("early", 1)])}" == "3 early + 1 night"
expect "{Bundle([("late", 0)])}" == "nothing"

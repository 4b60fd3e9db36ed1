// Converts the package's goods and requests to and from the numbers of the plain definitions.
//
// This is the only file in tests/ that imports from src/, and it only takes names. A trait can't be
// given to the aliases in paradoxes.stet, and a function that's generic in the goods needs `Goods`.

import paradoxes { Request }
import random
import /src/bundle { Bundle }
import /src/goods as private
import /src/ranking { Ranking }
import ./plain { Numbers, range }
import ./quotas { days }

pub trait Goods = private.Goods

// The goods, in the order of their numbers.
const names: List<Text> = ["early", "late", "night", "split", "on call", "remote", "weekend"]

pub const bundle_size = 3

pub trait Numbered: Copy {
  numbers(self) -> Numbers uses nothing
  of_numbers(numbers: Numbers) -> Self uses nothing

  // Means the same, but doesn't name any of these goods that it has none of.
  without_zeros(self, _among: Numbers) -> Self uses nothing { self }
}

pub Int is Numbered {
  fn numbers(self) -> Numbers { [self] }
  fn of_numbers(numbers: Numbers) -> Int { numbers[0] }
}

pub Bundle is Numbered {
  fn numbers(self) -> Numbers { names[..bundle_size].map(good => @amounts.get(good) else 0) }

  fn of_numbers(numbers: Numbers) -> Bundle {
    Bundle { amounts: Map.of(range(0, bundle_size), at => (names[at], numbers[at])) }
  }

  fn without_zeros(self, among: Numbers) -> Bundle {
    var terse = self
    terse.amounts.retain((good, amount) => amount != 0 or among.all(at => names[at] != good))
    terse
  }
}

pub Ranking is Numbered {
  fn numbers(self) -> Numbers {
    @goods.map(good => names.find(good) else panic("no such good"))
  }

  fn of_numbers(numbers: Numbers) -> Ranking { Ranking { goods: numbers.map(at => names[at]) } }
}

// A request can have days mixed in among its goods. A World's rule never sees them.
pub trait Padded: Request + Numbered {
  with_days(self, count: Size, edit rng: random.Rng) -> Self uses nothing
  core(self) -> Numbers uses nothing

  // If keeping this part deals out the odd units in turn, the goods that have one. Even a day then
  // plays a part, since it decides who gets the next odd unit.
  goods_dealt_in_turn(self, _kept: Self) -> List<Text> uses nothing { [] }
}

pub Ranking is Padded {
  fn with_days(self, count: Size, edit rng: random.Rng) -> Ranking {
    Ranking { goods: if @goods.is_empty() { [] } else { mixed(@goods, count, edit rng) } }
  }

  fn core(self) -> Numbers {
    Ranking { goods: @goods.filter(good => not good.starts_with("d")) }.numbers()
  }
}

pub Bundle is Padded {
  fn with_days(self, count: Size, edit rng: random.Rng) -> Bundle {
    if @goods().is_empty() { return self }
    goods = mixed(@amounts.keys(), count, edit rng)
    Bundle { amounts: Map.of(goods, good => (good, @amounts.get(good) else rng.below(4))) }
  }

  fn core(self) -> Numbers { @numbers() }

  fn goods_dealt_in_turn(self, kept: Bundle) -> List<Text> {
    odd = @goods().filter(good => @amount(good) % 2 == 1)
    extras = odd.map(good => kept.amount(good) - @amount(good) / 2)
    is_in_turn = odd.size > 1
      and extras == List.filled_by(odd.size, at => 1 - at % 2)
      and @goods().all(good => odd.has(good) or 2 * kept.amount(good) == @amount(good))
    if is_in_turn { odd } else { [] }
  }
}

fn mixed(take goods: List<Text>, count: Size, edit rng: random.Rng) -> List<Text> {
  for day in days(count) { goods.insert(rng.below(goods.size + 1), day) }
  goods
}

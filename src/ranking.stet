// A request that lists goods in order of preference, as a bid for shifts does.

import ./orders
import ./request { Request }

// The favorite comes first. A good that isn't listed isn't wanted.
pub data Ranking { goods: List<Text> }

pub fn Ranking.new(goods: [Str]) -> Ranking { Ranking { goods: goods.map(good => copy good) } }

Ranking is Shown {
  fn text(self) -> Text { "[{@goods.join(", ")}]" }
}

// A ranking of up to this many goods is misstated in every order.
const few_goods = 5

pub Ranking is Request {
  fn misstatements(self, rivals: [Ranking]) -> List<Ranking> {
    var lies = Set<List<Text>>()

    // Each good moves to each place, even one that only rivals want.
    for good in Set.of(@goods + rivals.flat_map(rival => rival.goods)) {
      lies.extend(placements(good, @goods))
    }

    for shorter in shortened(@goods) { lies.add(shorter) }
    if @goods.size <= few_goods {
      for order in 1..orders.count(@goods.size) {
        lies.add(orders.positions(@goods.size, order).map(at => @goods[at]))
      }
    }

    lies.filter_map(goods => if goods != @goods { Ranking { goods } } else { none })
  }

  // One twin takes the top of the list and the other takes the rest.
  fn splits(self) -> List<(Ranking, Ranking)> {
    claim every (first, second) in result { first.goods + second.goods == @goods }

    var pairs = List<(Ranking, Ranking)>()
    for cut in 1..@goods.size {
      pairs.push((Ranking { goods: @goods[..cut] }, Ranking { goods: @goods[cut..] }))
    }

    pairs
  }

  fn simpler(self) -> List<Ranking> { shortened(@goods).map(goods => Ranking { goods }) }
  fn is_valid(self) -> Bool { Set.of(@goods).size == @goods.size }
  fn named_goods(self) -> List<Text> { @goods }

  fn also_asking_for(self, good: Str) -> List<Ranking> {
    placements(good, @goods).map(goods => Ranking { goods })
  }
}

// Puts the good in each place, whether or not it's listed already.
fn placements(good: Str, goods: [Text]) -> List<List<Text>> {
  rest = goods.filter(other => other != good)
  List.filled_by(rest.size + 1, place => rest[..place] + [copy good] + rest[place..])
}

// Cuts the list short, or leaves one good out. It never leaves the list empty.
fn shortened(goods: [Text]) -> List<List<Text>> {
  var lists = List<List<Text>>()
  for size in 1..goods.size { lists.push(goods[..size]) }
  for at in 0..goods.size - 1 { lists.push(goods[..at] + goods[at + 1..]) }
  lists
}

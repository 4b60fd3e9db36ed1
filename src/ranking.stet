// A request that lists goods in order of preference, as a bid for shifts does.

import ./orders
import ./request { Request }

// The favorite comes first. A good that isn't listed isn't wanted.
pub data Ranking { goods: List<Text> }

pub fn Ranking.new(goods: [Str]) -> Ranking { Ranking { goods: goods.map(good => copy good) } }

Ranking is Shown {
  fn text(self) -> Text { "[{@goods.join(", ")}]" }
}

// A ranking of up to this many goods is misstated in every order.
const few_goods = 5

// Where there are many goods, each is only tried in this many places at the top of a ranking.
const top_places = 5

pub Ranking is Request {
  fn misstatements(self, rivals: [Ranking]) -> List<Ranking> {
    var lies = Set<List<Text>>()

    // Each good moves to each place, even one that only rivals want.
    for good in Set.of(@goods + rivals.flat_map(rival => rival.goods)) {
      lies.extend(placements(good, @goods))
    }

    false_rankings(@goods, lies)
  }

  // One twin takes the top of the list and the other takes the rest.
  fn splits(self) -> List<(Ranking, Ranking)> {
    claim every (first, second) in result { first.goods + second.goods == @goods }

    var pairs = List<(Ranking, Ranking)>()
    for cut in 1..@goods.size {
      pairs.push((Ranking { goods: @goods[..cut] }, Ranking { goods: @goods[cut..] }))
    }

    pairs
  }

  fn simpler(self) -> List<Ranking> { shortened(@goods).map(goods => Ranking { goods }) }
  fn is_valid(self) -> Bool { Set.of(@goods).size == @goods.size }
  fn named_goods(self) -> List<Text> { @goods }

  fn also_asking_for(self, good: Str) -> List<Ranking> {
    placements(good, @goods).map(goods => Ranking { goods })
  }

  // Each good moves to each of the top places, to the end, and one place down.
  fn fewer_misstatements(self, _rivals: [Ranking], goods: [Text]) -> List<Ranking>? {
    var lies = Set<List<Text>>()
    for good in goods {
      rest = @goods.filter(other => other != good)
      one_down = @goods.find(good).map(at => at + 1)
      for place in 0..=rest.size {
        if place < top_places or place == rest.size or one_down == place {
          lies.add(inserted(good, place, rest))
        }
      }
    }

    false_rankings(@goods, lies)
  }

  fn without_goods(self, goods: Set<Text>) -> Ranking {
    rest = @goods.filter(good => not goods.has(good))
    if rest.is_empty() { self } else { Ranking { goods: rest } }
  }
}

// Given the lists in which a good has moved, adds the shorter ones and the other orders of a short
// one, and leaves out the truth.
fn false_rankings(truth: [Text], take lists: Set<List<Text>>) -> List<Ranking> {
  for shorter in shortened(truth) { lists.add(shorter) }
  if truth.size <= few_goods {
    for order in 1..orders.count(truth.size) {
      lists.add(orders.positions(truth.size, order).map(at => truth[at]))
    }
  }

  lists.filter_map(goods => if goods != truth { Ranking { goods } } else { none })
}

// Puts the good in each place, whether or not it's listed already.
fn placements(good: Str, goods: [Text]) -> List<List<Text>> {
  rest = goods.filter(other => other != good)
  List.filled_by(rest.size + 1, place => inserted(good, place, rest))
}

fn inserted(good: Str, place: Size, goods: [Text]) -> List<Text> {
  goods[..place] + [copy good] + goods[place..]
}

// Cuts the list short, or leaves one good out. It never leaves the list empty.
fn shortened(goods: [Text]) -> List<List<Text>> {
  var lists = List<List<Text>>()
  for size in 1..goods.size { lists.push(goods[..size]) }
  for at in 0..goods.size - 1 { lists.push(goods[..at] + goods[at + 1..]) }
  lists
}

// What a claimant tells the rule, and how that can be varied.

import ./amounts
import ./bundle { Bundle }

// A type of your own can be a request too. Its members then decide what a claimant is able to lie
// about, and what becomes of a fact such as seniority when a claimant splits.
pub trait Request: Owned + Copy + Shown {
  // What the claimant could say instead, given what the others have said.
  misstatements(self, rivals: [Self]) -> List<Self> uses nothing

  // Pairs of requests that together ask for just what this one does.
  splits(self) -> List<(Self, Self)> uses nothing

  // Simpler requests, for shrinking an example. It helps if the first is about half of this one.
  simpler(self) -> List<Self> uses nothing { [] }

  // The rule is never given an invalid request. A sample that has one is rejected, and any that the
  // other members return are left out.
  is_valid(self) -> Bool uses nothing { true }

  // The goods that this request names. Each of them grows, even if the supply doesn't name it.
  named_goods(self) -> List<Text> uses nothing { [] }

  // Lies that also ask for this good, which is in the supply though no request names it.
  also_asking_for(self, _good: Str) -> List<Self> uses nothing { [] }

  // If a situation names many goods, these are the only lies that are tried. It's given all of
  // those goods. If it returns none, `misstatements` and `also_asking_for` are used as usual.
  fewer_misstatements(self, _rivals: [Self], _goods: [Text]) -> List<Self>? uses nothing { none }

  // The same request without these goods, for shrinking an example. It may stay as it is.
  without_goods(self, _goods: Set<Text>) -> Self uses nothing { self }
}

pub fn valid_simpler<R: Request>(request: R) -> List<R> {
  request.simpler().filter(simpler => simpler.is_valid())
}

Int is Request {
  fn misstatements(self, rivals: [Int]) -> List<Int> { amounts.misstated(self, rivals) }

  fn splits(self) -> List<(Int, Int)> {
    claim every (first, second) in result { first > 0 and second > 0 and first + second == self }

    amounts.cuts(self).map(part => (part, self - part))
  }

  fn simpler(self) -> List<Int> { amounts.smaller(self) }
  fn is_valid(self) -> Bool { self >= 0 }
}

Bundle is Request {
  fn misstatements(self, rivals: [Bundle]) -> List<Bundle> {
    // It can pay to ask for a good that only others want.
    var goods = Set.of(@amounts.keys())
    for rival in rivals { goods.extend(rival.amounts.keys()) }

    false_amounts(self, rivals, goods.keys())
      + shifts_of_emphasis(self, goods.keys())
      + multiples(self)
  }

  fn splits(self) -> List<(Bundle, Bundle)> {
    claim every (first, second) in result {
      every good: Text { first.amount(good) + second.amount(good) == @amount(good) }
    }

    half = @halved()
    var firsts: List<Bundle> = [half]
    for good in @goods() {
      firsts.push(@with_amount(good, 0))
      for part in amounts.cuts(@amount(good)) {
        first = @with_amount(good, part)
        if first != half { firsts.push(first) }
      }
    }

    firsts.push_unique(@halved_evenly())
    firsts.retain(first => first != self and not first.goods().is_empty())
    firsts.map(first => (first, @minus(first)))
  }

  fn simpler(self) -> List<Bundle> { @reductions() }

  fn is_valid(self) -> Bool {
    claim result == every good: Text { @amount(good) >= 0 }

    @amounts.all((_, amount) => amount >= 0)
  }

  fn named_goods(self) -> List<Text> { @amounts.keys() }

  fn also_asking_for(self, good: Str) -> List<Bundle> {
    false_amounts(self, [], [good]) + shifts_of_emphasis(self, [good])
  }

  // Each good has at most 26 false amounts, and 3 transfers from each of two other goods.
  fn fewer_misstatements(self, rivals: [Bundle], goods: [Text]) -> List<Bundle>? {
    var lies = false_amounts(self, rivals, goods)
    asked = @goods().sorted_by(good => @amount(good))
    for target in goods {
      others = asked.filter(good => good != target)
      for source in Set.of(others.first_items(1) + others.last_items(1)) {
        lies.append(transfers(self, source, target))
      }
    }

    lies + multiples(self)
  }

  fn without_goods(self, goods: Set<Text>) -> Bundle { @omitting(goods, Set()) }
}

// Misstates one of the goods at a time.
fn false_amounts(truth: Bundle, rivals: [Bundle], goods: [Text]) -> List<Bundle> {
  goods.flat_map(good => {
    amounts.misstated(truth.amount(good), rivals.map(rival => rival.amount(good)))
      .map(lie => truth.with_amount(good, lie))
  })
}

fn multiples(truth: Bundle) -> List<Bundle> {
  if truth.goods().size > 1 { [2, 10].filter_map(factor => truth.times(factor)) } else { [] }
}

// Makes every transfer to one of these goods.
fn shifts_of_emphasis(truth: Bundle, goods: [Text]) -> List<Bundle> {
  var lies = List<Bundle>()
  for source in truth.goods() {
    for target in goods.filter(good => good != source) {
      lies.append(transfers(truth, source, target))
    }
  }

  lies
}

// Moves one unit, half or all of what's asked of one good to another. These lies keep the total, so
// they get past a rule that gives everyone the same number of points to bid.
fn transfers(truth: Bundle, source: Str, target: Str) -> List<Bundle> {
  asked = truth.amount(source)
  Set.of([1, asked - asked / 2, asked]).filter_map(moved => {
    raised = try truth.amount(target).checked_add(moved)
    truth.with_amount(source, asked - moved).with_amount(target, raised)
  })
}

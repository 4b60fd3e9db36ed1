// What a claimant tells the rule, and how that can be varied.

import ./amounts
import ./bundle { Bundle }

// A type of your own can be a request too. Its members then decide what a claimant is able to lie
// about, and what becomes of a fact such as seniority when a claimant splits.
pub trait Request: Owned + Copy + Shown {
  // What the claimant could say instead, given what the others have said.
  misstatements(self, rivals: [Self]) -> List<Self> uses nothing

  // Pairs of requests that together ask for just what this one does.
  splits(self) -> List<(Self, Self)> uses nothing

  // Simpler requests, for shrinking an example. It helps if the first is about half of this one.
  simpler(self) -> List<Self> uses nothing { [] }

  // The rule is never given an invalid request. A sample that has one is rejected, and any that the
  // other members return are left out.
  is_valid(self) -> Bool uses nothing { true }

  // The goods that this request names. Each of them grows, even if the supply doesn't name it.
  named_goods(self) -> List<Text> uses nothing { [] }

  // Lies that also ask for this good, which is in the supply though no request names it.
  also_asking_for(self, _good: Str) -> List<Self> uses nothing { [] }
}

pub fn valid_simpler<R: Request>(request: R) -> List<R> {
  request.simpler().filter(simpler => simpler.is_valid())
}

Int is Request {
  fn misstatements(self, rivals: [Int]) -> List<Int> { amounts.misstated(self, rivals) }

  fn splits(self) -> List<(Int, Int)> {
    claim every (first, second) in result { first > 0 and second > 0 and first + second == self }

    amounts.cuts(self).map(part => (part, self - part))
  }

  fn simpler(self) -> List<Int> { amounts.smaller(self) }
  fn is_valid(self) -> Bool { self >= 0 }
}

Bundle is Request {
  fn misstatements(self, rivals: [Bundle]) -> List<Bundle> {
    // It can pay to ask for a good that only others want.
    var goods = Set.of(@amounts.keys())
    for rival in rivals { goods.extend(rival.amounts.keys()) }

    var lies = List<Bundle>()
    for good in goods {
      for lie in amounts.misstated(@amount(good), rivals.map(rival => rival.amount(good))) {
        lies.push(@with_amount(good, lie))
      }
    }

    lies.append(shifts_of_emphasis(self, goods.keys()))
    if @goods().size > 1 { lies.append([2, 10].filter_map(factor => @times(factor))) }
    lies
  }

  fn splits(self) -> List<(Bundle, Bundle)> {
    claim every (first, second) in result {
      every good: Text { first.amount(good) + second.amount(good) == @amount(good) }
    }

    var firsts: List<Bundle> = [@halved()]
    for good in @goods() {
      firsts.push_unique(@with_amount(good, 0))
      for part in amounts.cuts(@amount(good)) { firsts.push_unique(@with_amount(good, part)) }
    }

    firsts.retain(first => first != self and not first.goods().is_empty())
    firsts.map(first => (first, @minus(first)))
  }

  fn simpler(self) -> List<Bundle> { @reductions() }

  fn is_valid(self) -> Bool {
    claim result == every good: Text { @amount(good) >= 0 }

    @amounts.all((_, amount) => amount >= 0)
  }

  fn named_goods(self) -> List<Text> { @amounts.keys() }

  fn also_asking_for(self, good: Str) -> List<Bundle> {
    added = amounts.misstated(@amount(good), []).map(lie => @with_amount(good, lie))
    added + shifts_of_emphasis(self, [good])
  }
}

// Moves one unit, half or all of what's asked of one good to another. These lies keep the total, so
// they get past a rule that gives everyone the same number of points to bid.
fn shifts_of_emphasis(truth: Bundle, goods: [Text]) -> List<Bundle> {
  var lies = List<Bundle>()
  for source in truth.goods() {
    asked = truth.amount(source)
    for target in goods.filter(good => good != source) {
      for moved in Set.of([1, asked - asked / 2, asked]) {
        raised = truth.amount(target).checked_add(moved) else continue
        lies.push(truth.with_amount(source, asked - moved).with_amount(target, raised))
      }
    }
  }

  lies
}

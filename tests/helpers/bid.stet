// A request of the user's own that holds a bundle. It varies just as its bundle does, except where
// its terms say otherwise.

import paradoxes { Bundle, Claimant, Request, Situation }
import ./quotas { Quotas, units_wanted }

pub data Bid<T> { wants: Bundle, terms: T }

pub trait Terms: Owned + Copy {
  allows(self, _wants: Bundle) -> Bool uses nothing { true }

  lies(self, wants: Bundle, rivals: [Bid<Self>]) -> List<Bundle> uses nothing {
    wants.misstatements(rivals.map(rival => rival.wants))
  }

  lies_about(self, wants: Bundle, good: Str) -> List<Bundle> uses nothing {
    wants.also_asking_for(good)
  }

  parts(self, wants: Bundle) -> List<(Bundle, Bundle)> uses nothing { wants.splits() }
  wording(self, wants: Bundle) -> Text uses nothing { wants.text() }
}

pub Bid<T: Terms> is Shown {
  fn text(self) -> Text { @terms.wording(@wants) }
}

pub Bid<T: Terms> is Request {
  fn misstatements(self, rivals: [Bid<T>]) -> List<Bid<T>> {
    @terms.lies(@wants, rivals).map(lie => @asking_for(lie))
  }

  fn splits(self) -> List<(Bid<T>, Bid<T>)> {
    @terms.parts(@wants).map(((kept, moved)) => (@asking_for(kept), @asking_for(moved)))
  }

  fn simpler(self) -> List<Bid<T>> { @wants.simpler().map(less => @asking_for(less)) }
  fn is_valid(self) -> Bool { @wants.is_valid() and @terms.allows(@wants) }
  fn named_goods(self) -> List<Text> { @wants.named_goods() }

  fn also_asking_for(self, good: Str) -> List<Bid<T>> {
    @terms.lies_about(@wants, good).map(lie => @asking_for(lie))
  }

  fn without_goods(self, goods: Set<Text>) -> Bid<T> { @asking_for(@wants.without_goods(goods)) }
}

fn Bid.asking_for<T: Terms>(self, wants: Bundle) -> Bid<T> { Bid { wants, terms: @terms } }

// Lets a rule for bundles divide among bids.
pub fn quotas_of<T>(situation: Situation<Bundle, Bid<T>>) -> Quotas {
  claimants =
    situation.claimants.map(who => Claimant { name: who.name, request: who.request.wants })
  Quotas { supply: situation.supply, claimants }
}

pub fn bid_used<T>(who: Claimant<Bid<T>>, share: Bundle) -> Int {
  units_wanted(share, who.request.wants)
}

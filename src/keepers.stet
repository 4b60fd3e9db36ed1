// Decides who has to keep their request while an example is shrunk.
//
// Someone who is made to ask for less than they need will envy others and gain by asking for more,
// however fair the rule is. So whoever envies or lies has to keep their request, unless a simpler
// one is seen to change their values too. It doesn't if the valuation looks their needs up by name.

import ./example { Effect, Example, Valuation }
import ./goods { Goods }
import ./outcome { Claimant }
import ./request { Request, valid_simpler }

pub type Keepers {
  // The name of whoever the example was first about.
  subject: Text,
  // The others are only looked at when it matters, since that's slow with many goods.
  must_keep: Map<Text, Bool>,
}

pub fn Keepers.new<G: Goods, R: Request>(
  example: Example<G, R>,
  value: Valuation<G, R>,
) -> Keepers {
  subject = example.effects[example.subject].name
  Keepers {
    subject,
    must_keep: Map.of_pairs([(subject, must_keep_request(subject, example, value))]),
  }
}

// The claimant whose request stays as it is, if there is one. Everyone else's is shrunk.
pub fn Keepers.pinned(self) -> Text? {
  if @must_keep.get(@subject) == true { @subject } else { none }
}

// Whether a smaller example may be about this claimant. A pinned subject is never replaced, and
// nobody takes over who would have had to keep their request. That's judged from an example in
// which their request hasn't been made simpler yet.
pub fn Keepers.may_act<G: Goods, R: Request>(
  edit self,
  name: Str,
  unshrunk: Example<G, R>,
  value: Valuation<G, R>,
) -> Bool {
  if @pinned() is some(pinned) { return name == pinned }
  not @must_keep.get_or_insert_by(name, () => must_keep_request(name, unshrunk, value))
}

fn must_keep_request<G: Goods, R: Request>(
  name: Str,
  example: Example<G, R>,
  value: Valuation<G, R>,
) -> Bool {
  if example.change is not :compare(_, _) | :lie(_, _) { return false }

  claimants = example.before.situation.claimants
  at = claimants.find_where(who => who.name == name) else panic("shrinking adds no claimant")
  not valid_simpler(claimants[at].request)
    .any(request => changes_values(request, example.effects[at], value))
}

// Whether the claimant would value these shares differently with this request.
pub fn changes_values<G: Goods, R: Request>(
  request: R,
  effect: Effect<G>,
  value: Valuation<G, R>,
) -> Bool {
  claimant = Claimant { name: effect.name, request }
  after = effect.after else panic("nobody has left")
  value(claimant, effect.before.share) != effect.before.value
    or value(claimant, after.share) != after.value
}

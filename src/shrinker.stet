// Proposes ever smaller situations. Its caller runs the rule on each, and accepts only those that
// still show the fault, so nothing here can make an example false.

import ./goods { Goods }
import ./outcome { Situation }
import ./request { Request }

type Step<G, R> =
  | halve_everything
  | halve_requests
  | set_supply(G)
  // Removes the claimants from one position up to another, apart from those who are involved.
  | remove_bystanders(Size, Size)
  | remove(Size)
  | set_request(Size, R)

// A stage starts over whenever one of its steps is accepted, and the stages go round until a whole
// round has changed nothing.
type Stage = scale | claimants | request(Size)

pub type Shrinker<G: Goods, R: Request> {
  smallest: Situation<G, R>,
  // The names of those whom the fault is about. It's least likely to survive their removal.
  involved: List<Text>,
  stage: Stage = :scale,
  // What's left of this stage, with the next step last.
  steps: List<Step<G, R>> = [],
  has_round_shrunk: Bool = false,
}

pub fn Shrinker.new(take situation: Situation<G, R>, take involved: List<Text>) -> Shrinker<G, R> {
  var shrinker = Shrinker { smallest: situation, involved }
  shrinker.begin(:scale)
  shrinker
}

// Returns none once nothing smaller is left to try.
pub fn Shrinker.propose(edit self) -> Situation<G, R>? {
  loop {
    while @steps.pop() is some(step) {
      smaller = @after(step)
      if smaller is not none { return smaller }
    }

    match @stage {
      :scale => @begin(:claimants)
      :claimants => @begin(:request(0))
      :request(at) if at + 1 < @smallest.claimants.size => @begin(:request(at + 1))
      :request(_) => {
        if not @has_round_shrunk { return none }
        @has_round_shrunk = false
        @begin(:scale)
      }
    }
  }
}

pub fn Shrinker.accept(edit self, take smaller: Situation<G, R>, take involved: List<Text>) {
  @smallest = smaller
  @involved = involved
  @has_round_shrunk = true
  @begin(@stage)
}

fn Shrinker.begin(edit self, stage: Stage) {
  var steps = List<Step<G, R>>()
  claimants = @smallest.claimants
  match stage {
    :scale => {
      steps = [:halve_everything, :halve_requests]
      for supply in @smallest.supply.smaller() { steps.push(:set_supply(supply)) }
    }
    :claimants => {
      var width = claimants.size
      while width > 1 {
        for from in 0..claimants.size by width {
          steps.push(:remove_bystanders(from, min(from + width, claimants.size)))
        }

        width /= 2
      }

      for at in 0..claimants.size { steps.push(:remove(at)) }
    }
    :request(at) =>
      steps = claimants[at].request.simpler().map(request => :set_request(at, request))
  }

  @stage = stage
  @steps = steps.reversed()
}

// Returns none if the step would change nothing, or would leave nobody to share with.
fn Shrinker.after(self, step: Step<G, R>) -> Situation<G, R>? {
  var smaller = @smallest
  match step {
    :halve_everything => {
      smaller.supply = try @smallest.supply.smaller().first()
      if not halve_requests(edit smaller) { return none }
    }
    :halve_requests => if not halve_requests(edit smaller) { return none }
    :set_supply(supply) => smaller.supply = supply
    :remove_bystanders(from, to) => {
      all = @smallest.claimants
      spared = all[from..to].filter(claimant => @involved.has(claimant.name))
      smaller.claimants = all[..from] + spared + all[to..]
      if not (2 <= smaller.claimants.size < all.size) { return none }
    }
    :remove(at) => {
      if smaller.claimants.size <= 2 { return none }
      _ = smaller.claimants.remove(at)
    }
    :set_request(at, request) => smaller.claimants[at].request = request
  }

  smaller
}

// Returns whether any request changed.
fn halve_requests<G, R: Request>(edit situation: Situation<G, R>) -> Bool {
  var has_changed = false
  for edit claimant in situation.claimants {
    simpler = claimant.request.simpler()
    claimant.request = simpler.first() else continue
    has_changed = true
  }

  has_changed
}

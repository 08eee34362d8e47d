// A build with the steps that its chart picks out: those on the chain, and those that are flagged.
import ./build { Build, StepId }
import ./chain { Link }

// A step on the chain may be flagged too. The shared lane's rows are in this order.
pub type Kind = on_chain | flagged | rest

pub type Traced {
  pub readonly build: read Build,
  pub readonly links: List<Link>,
  pub readonly flagged: List<StepId>,  // on the chain or off it
  pub readonly kind_of: List<Kind>,
}
  claim @kind_of.size == @build.steps.size
  claim every id, kind in @kind_of { Int(kind) == rank_of(@build, @links, id) }

// 0 for a step on the chain, 1 for another flagged one, and 2 for the rest.
pub spec fn rank_of(build: Build, links: [Link], id: StepId) -> Int {
  if links.any(link => link.step == id) { return 0 }
  if id < build.steps.size and build.is_flagged(id) { 1 } else { 2 }
}

pub fn Traced.new(build: Build) -> Traced {
  links = chain.find(build)
  ids: List<StepId> = List.filled_by(build.steps.size, id => id)
  flagged = ids.filter(id => build.is_flagged(id))

  var kind_of = List.filled(build.steps.size, Kind.rest)
  for at, id in flagged {
    invariant every each, kind in kind_of {
      kind == if flagged[..at].has(each) { :flagged } else { :rest }
    }

    kind_of[id] = :flagged
  }

  for at, link in links {
    invariant every id, kind in kind_of { Int(kind) == rank_of(build, links[..at], id) }

    kind_of[link.step] = :on_chain
  }

  Traced { build, links, flagged, kind_of }
}

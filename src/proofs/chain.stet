// What the rule on ties is for, stated without that rule.
part of chain

// The links have their steps' recorded queueing, and go back to a step with no prerequisites, each
// time to any one of those that ended last.
spec fn is_way_back(build: Build, links: [Link]) -> Bool {
  links.size > 0 and every at, link in links {
    link.step < build.steps.size
      and link.ready == build.ready(link.step)
      and link.start == build.steps[link.step].start
      and if at == 0 {
        build.steps[link.step].needs.is_empty()
      } else {
        ended_last(build, build.steps[link.step].needs, links[at - 1].step)
      }
  }
}

spec fn ended_last(build: Build, ids: [StepId], last: StepId) -> Bool {
  ids.has(last) and last < build.steps.size and every id in ids {
    id < build.steps.size and build.steps[id].end <= build.steps[last].end
  }
}

// In good data, no other way of breaking the ties gives a chain with less queueing.
pub proof fn queues_least(build: Build, other: [Link]) {
  require every id in 0..build.steps.size { not build.is_flagged(id) }
  require is_way_back(build, other) and build.steps[other[other.size - 1].step].end == build.finish
  claim find(build).sum(link => link.queued()) <= other.sum(link => link.queued())

  links = find(build)
  trail_queues_least(build, links, links.size - 1)
  trail_queues_least(build, other, other.size - 1)
}

// No way back from a step queues for less than the step's trail does.
proof fn trail_queues_least(build: Build, links: [Link], at: Int) {
  require is_way_back(build, links) and 0 <= at < links.size
  decreases at
  claim build.trails[links[at].step].queued <= links[..at + 1].sum(link => link.queued())
  claim if every i in 1..links.size { leads_to(build, links[i - 1], links[i]) } {
    build.trails[links[at].step].queued == links[..at + 1].sum(link => link.queued())
  }

  if at > 0 { trail_queues_least(build, links, at - 1) }
}

// What the rule on ties is for, stated without that rule.
part of chain

// The links have their steps' recorded queueing, and go back to a step with no prerequisites, each
// time to any one of those that ended last.
spec fn is_way_back(build: Build, links: [Link]) -> Bool {
  links.size > 0 and every at, link in links {
    link.step < build.steps.size
      and link.ready == build.ready(link.step)
      and link.start == build.steps[link.step].start
      and if at == 0 {
        build.steps[link.step].needs.is_empty()
      } else {
        ended_last(build, build.steps[link.step].needs, links[at - 1].step)
      }
  }
}

spec fn ended_last(build: Build, ids: [StepId], last: StepId) -> Bool {
  ids.has(last) and last < build.steps.size and every id in ids {
    id < build.steps.size and build.steps[id].end <= build.steps[last].end
  }
}

// In good data, no other way of breaking the ties gives a chain with less queueing.
pub proof fn queues_least(build: Build, other: [Link]) {
  require every id in 0..build.steps.size { not build.is_flagged(id) }
  require is_way_back(build, other) and build.steps[other[other.size - 1].step].end == build.finish
  claim find(build).sum(link => link.queued()) <= other.sum(link => link.queued())

  links = find(build)
  trail_queues_least(build, links, links.size - 1)
  trail_queues_least(build, other, other.size - 1)
}

// No way back from a step queues for less than the step's trail does.
proof fn trail_queues_least(build: Build, links: [Link], at: Int) {
  require is_way_back(build, links) and 0 <= at < links.size
  decreases at
  claim build.trails[links[at].step].queued <= links[..at + 1].sum(link => link.queued())
  claim if every i in 1..links.size { leads_to(build, links[i - 1], links[i]) } {
    build.trails[links[at].step].queued == links[..at + 1].sum(link => link.queued())
  }

  if at > 0 { trail_queues_least(build, links, at - 1) }
}

// Each of `small`'s steps is also in `large`, at its position in `moved`.
spec fn is_within(small: Build, large: Build, moved: [StepId]) -> Bool {
  moved.size == small.steps.size and every id, step in small.steps {
    moved[id] < large.steps.size
      and large.steps[moved[id]].name == step.name
      and large.steps[moved[id]].start == step.start
      and large.steps[moved[id]].end == step.end
      and large.steps[moved[id]].needs.size == step.needs.size
      and every at, need in step.needs { large.steps[moved[id]].needs[at] == moved[need] }
  }
}

spec fn has_distinct_names(build: Build) -> Bool {
  every id, step in build.steps {
    every other in 0..id { build.steps[other].name != step.name }
  }
}

// Adding steps that the others don't need, and that end before the build does, never changes which
// steps are on the chain. They may be flagged, start before the others, or reorder them.
pub proof fn ignores_bystanders(small: Build, large: Build, moved: [StepId]) {
  require is_within(small, large, moved) and has_distinct_names(small)
  require every id, step in large.steps { moved.has(id) or step.end < small.finish }
  claim find(large).size == find(small).size
  claim every at, link in find(small) { find(large)[at].step == moved[link.step] }

  prove every id in 0..small.steps.size { keeps_trail(small, large, moved, id) } by {
    trails_are_kept(small, large, moved, small.steps.size)
  }

  // Both chains are traced from the same step.
  prove large.last_to_end() == moved[small.last_to_end()]

  (before, after) = (find(small), find(large))
  links_are_kept(small, large, moved, before, after, before.size - 1, after.size - 1)
}

// If the build starts earlier, every trail queues for longer by the same amount.
spec fn keeps_trail(small: Build, large: Build, moved: [StepId], id: Int) -> Bool {
  (before, after) = (small.trails[id], large.trails[moved[id]])
  after.size == before.size
    and after.queued == before.queued + small.start - large.start
    and after.blocker == before.blocker.map(blocker => moved[blocker])
}

proof fn trails_are_kept(small: Build, large: Build, moved: [StepId], count: Int) {
  require is_within(small, large, moved) and has_distinct_names(small)
  require 0 <= count <= small.steps.size
  decreases count
  claim every id in 0..count { keeps_trail(small, large, moved, id) }

  if count > 0 {
    trails_are_kept(small, large, moved, count - 1)
    prove keeps_trail(small, large, moved, count - 1)
  }
}

// Two chains that reach the same step are the same up to there.
proof fn links_are_kept(
  small: Build,
  large: Build,
  moved: [StepId],
  before: [Link],
  after: [Link],
  i: Int,
  j: Int,
) {
  require is_within(small, large, moved)
  require every id in 0..small.steps.size { keeps_trail(small, large, moved, id) }
  require is_traced(small, before) and is_traced(large, after)
  require 0 <= i < before.size and 0 <= j < after.size and after[j].step == moved[before[i].step]
  decreases i
  claim i == j and every at in 0..=i { after[at].step == moved[before[at].step] }

  if i > 0 and j > 0 {
    links_are_kept(small, large, moved, before, after, i - 1, j - 1)
  }
}

spec fn is_traced(build: Build, links: [Link]) -> Bool {
  every at, link in links {
    link.step < build.steps.size
      and build.trails[link.step].blocker == if at == 0 { none } else { links[at - 1].step }
  }
}

// A plain model of which steps are on the chain, which keeps each step's whole trail.
import ./build { Build, StepId }

pub fn steps(build: Build) -> List<StepId> { winning_trail(build, trails(build), all_ids(build)) }

pub fn trails(build: Build) -> List<List<StepId>> {
  var known = List<List<StepId>>()
  for id, step in build.steps { known.push(winning_trail(build, known, step.needs) + [id]) }
  known
}

pub fn all_ids(build: Build) -> List<StepId> { List.filled_by(build.steps.size, id => id) }

pub fn those_that_ended_last(build: Build, ids: [StepId]) -> List<StepId> {
  ids.filter(id => ids.all(other => build.steps[other].end <= build.steps[id].end))
}

// Returns an empty trail if there are no rivals.
fn winning_trail(build: Build, known: [List<StepId>], rivals: [StepId]) -> List<StepId> {
  var tied = those_that_ended_last(build, rivals)
  least_queueing = tied.map(id => queueing(build, known[id])).min()
  tied.retain(id => queueing(build, known[id]) == least_queueing)
  most_steps = tied.map(id => known[id].size).max()
  tied.retain(id => known[id].size == most_steps)
  latest_start = tied.map(id => build.steps[id].start).max()
  tied.retain(id => build.steps[id].start == latest_start)
  winner = tied.max_by(id => build.steps[id].name.char_list()) else return []
  known[winner]
}

fn queueing(build: Build, trail: [StepId]) -> Int {
  trail.sum(id => {
    ready = build.steps[id].needs.map(need => build.steps[need].end).max() else build.start
    max(build.steps[id].start - ready, 0)
  })
}

// The chain of steps that set the finish time.
part proofs/chain

import ./build { Build, StepId, Time, beats }

// One step's part of the chain: it queued from `ready` to `start`, and ran from then to `until`.
// These are the step's own times, except that none is later than the next link's `ready`. In bad
// data, that can cut off some or all of its running and queueing.
pub data Link { step: StepId, ready: Time, start: Time, until: Time } where ready <= start <= until

pub fn Link.queued(self) -> Int { @start - @ready }
pub fn Link.running(self) -> Int { @until - @start }

pub data Totals { queued: Int, running: Int }

pub fn totals(links: [Link]) -> Totals {
  Totals { queued: links.sum(link => link.queued()), running: links.sum(link => link.running()) }
}

// Returns how much of its step's running time the link leaves out.
pub fn Link.uncounted_running(self, build: Build) -> Int {
  step = build.steps[@step]
  step.end - step.start - @running()
}

// The link has its step's own times, as far as `until`.
spec fn is_faithful(build: Build, link: Link) -> Bool {
  link.step < build.steps.size
    and link.ready == min(build.ready(link.step), link.until)
    and link.start == min(build.steps[link.step].start, link.until)
    and link.until <= build.steps[link.step].end
}

// `earlier` is the prerequisite that `later` waited for, with no gap or overlap between the links.
spec fn leads_to(build: Build, earlier: Link, later: Link) -> Bool {
  later.step < build.steps.size
    and build.blocker(later.step) == earlier.step
    and earlier.until == later.ready
}

// Traces backward from the finish, and returns the chain in the order that it ran.
pub fn find(build: Build) -> List<Link> {
  claim terminates
  claim result.sum(link => link.running()) + result.sum(link => link.queued())
    == build.finish - build.start
  claim result.size > 0 and result[0].ready == build.start
  claim result[result.size - 1].until == build.finish
  claim every link in result { is_faithful(build, link) }
  claim every i in 1..result.size { leads_to(build, result[i - 1], result[i]) }

  // Even in bad data, the chain goes back to a step that has no prerequisites, and no step is said
  // to have queued before one of its own ended.
  claim build.steps[result[0].step].needs.is_empty()
  claim every link in result {
    every need in build.steps[link.step].needs {
      if link.queued() > 0 { build.steps[need].end <= link.ready }
    }
  }

  // A final step that takes no time isn't left off in favor of one that it needs.
  claim result.last() is some(last) and every step in build.steps {
    if step.end == build.finish { not step.needs.has(last.step) }
  }

  // No step that the chain passes over, in the build or among prerequisites, beats the one it
  // takes.
  claim every id in 0..build.steps.size {
    not beats(build.steps, build.trails, id, result[result.size - 1].step)
  }

  claim every i in 1..result.size {
    every need in build.steps[result[i].step].needs {
      not beats(build.steps, build.trails, need, result[i - 1].step)
    }
  }

  // In good data, the sum isn't reached by cutting any step's time short or calling it a wait.
  claim if every id in 0..build.steps.size { not build.is_flagged(id) } {
    every link in result {
      link.running() == build.steps[link.step].end - build.steps[link.step].start
    }
  }

  var links = List<Link>(), until = build.finish, step = build.last_to_end()
  loop {
    decreases step
    invariant step < build.steps.size and build.start <= until <= build.steps[step].end
    invariant links.sum(link => link.running()) + links.sum(link => link.queued())
      == build.finish - until
    invariant every link in links { is_faithful(build, link) }
    invariant if every id in 0..build.steps.size { not build.is_flagged(id) } {
      until == build.steps[step].end
        and every link in links { link.until == build.steps[link.step].end }
    }

    invariant every i in 1..links.size { leads_to(build, links[i], links[i - 1]) }
    invariant if links.last() is some(later) {
      build.blocker(later.step) == step and until == later.ready and links[0].until == build.finish
    } else {
      until == build.finish
    }

    invariant (links.first()?.step else step) == build.last_to_end()

    ready = min(build.ready(step), until)
    links.push(Link { step, ready, start: min(build.steps[step].start, until), until })
    until = ready
    step = build.blocker(step) else break
  }

  links.reversed()
}

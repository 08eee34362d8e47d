// Makes up the log of a forty-minute build, to try the tool on.
import csv
import random
import ./build_log

const worker_count = 12

// `delay` is how long the scheduler takes to hand the job to a free worker.
data Job { name: Text, duration: Int, delay: Int, needs: List<Int> }

type Plan { jobs: List<Job> = [], rng: random.Rng }

// Returns the new job's position. It takes `ms`, give or take a fifth.
fn Plan.add(edit self, name: Str, ms: Int, needs: [Int], delay: Int = 0) -> Int {
  duration = @rng.between(ms * 4 / 5, ms * 6 / 5)
  @jobs.push(Job { name, duration, delay: delay + @rng.between(5, 60), needs })
  @jobs.size - 1
}

// Adds jobs that are mostly quick, as if cached, with a few slow ones among them.
fn Plan.add_batch(edit self, prefix: Str, count: Int, slow_ms: Int, needs: [Int]) -> List<Int> {
  var batch = List<Int>()
  for n in 1..=count {
    ms = if @rng.chance(0.1) { @rng.between(slow_ms / 4, slow_ms) } else { @rng.between(80, 2500) }
    batch.push(@add("{prefix}{n.zero_pad(3)}", ms, needs))
  }

  batch
}

fn Plan.add_library(edit self, name: Str, files: Int, needs: [Int]) -> Int {
  headers = @add("generate {name} headers", 14_000, needs)
  @add("archive lib{name}", 9000, @add_batch("compile {name}/unit", files, 70_000, [headers]))
}

fn plan_jobs() -> List<Job> {
  var plan = Plan { rng: random.new(7) }
  checkout = plan.add("check out", 35_000, [])
  fetched = plan.add_batch("fetch package ", 150, 30_000, [checkout])
  configure = plan.add("configure", 60_000, fetched)
  base = plan.add_library("base", 480, [configure])
  schema = plan.add("generate schema", 330_000, [configure])
  net = plan.add_library("net", 380, [base])
  storage = plan.add_library("storage", 460, [base, schema])
  interface = plan.add_library("ui", 900, [base])
  app = plan.add_library("app", 480, [net, storage, interface])
  link = plan.add("link app", 330_000, [app])
  stamp = plan.add("stamp version", 40, [link])
  tests = plan.add_batch("test shard ", 800, 60_000, [stamp])
  package = plan.add("package installer", 110_000, [stamp])
  sign = plan.add("sign installer", 45_000, [package], delay: 100_000)
  _ = plan.add("publish", 25_000, tests + [sign])
  plan.jobs
}

// Runs the jobs in the order that they become ready, each on the worker that's free first.
pub fn log() -> Text {
  jobs = plan_jobs()
  var dependents = List.filled(jobs.size, List<Int>()), ready = Heap<(Int, Int)>()
  for id, job in jobs {
    for need in job.needs { dependents[need].push(id) }
    if job.needs.is_empty() { ready.push((0, id), (a, b) => a < b) }
  }

  var unscheduled_needs = jobs.map(job => job.needs.size), ready_at = List.filled(jobs.size, 0)
  var free_at = List.filled(worker_count, 0)
  var writer = csv.Writer.for_programs(',', line_ending: :lf)
  writer.write_row(build_log.columns)
  while ready.pop((a, b) => a < b) is some((now, id)) {
    job = jobs[id]
    worker = free_at.find_min_by(time => time) else panic("there are workers")
    start = max(now, free_at[worker]) + job.delay
    end = start + job.duration
    free_at[worker] = end
    needs = job.needs.map(need => jobs[need].name).join(";")
    writer.write_row([job.name, "worker-{worker + 1}", "{start}", "{end}", needs])

    for dependent in dependents[id] {
      ready_at[dependent] = max(ready_at[dependent], end)
      unscheduled_needs[dependent] -= 1
      if unscheduled_needs[dependent] == 0 {
        ready.push((ready_at[dependent], dependent), (a, b) => a < b)
      }
    }
  }

  writer.take_text()
}

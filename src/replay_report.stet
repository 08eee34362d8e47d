// A replay as text: its figures, and its log.
import csv
import ./build { Build }
import ./build_log
import ./replay { Replay }
import ./schedule { Schedule }

pub fn figures(build: Build, unchanged: Replay, asked: Replay) -> Text {
  (before, after) = (unchanged.schedule.length(), asked.schedule.length())
  line("Recorded", build.length())
    + line("Replayed unchanged on {unchanged.worker_count.with_noun("worker")}", before)
    + line("Replayed as asked on {asked.worker_count.with_noun("worker")}", after)
    + line("Saving", before - after)
    + line("As asked, with no queueing", asked.without_queueing)
}

fn line(label: Str, ms: Int) -> Text { "{label}: {ms.with_commas()} ms\n" }

pub fn log(build: Build, replayed: Schedule) -> Text {
  var writer = csv.Writer.for_programs(',', line_ending: :lf)
  writer.write_row(build_log.columns)
  for id in replayed.chosen {
    (step, run) = (build.steps[id], replayed.runs[id])
    needs = step.needs.map(need => build.steps[need].name).join(";")
    writer.write_row([step.name, "w{run.worker + 1}", "{run.start}", "{run.end}", needs])
  }

  writer.take_text()
}

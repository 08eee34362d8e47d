// A replay's figures, as text.
import ./build { Build }
import ./replay { Replay }

pub fn figures(build: Build, unchanged: Replay, asked: Replay) -> Text {
  (before, after) = (unchanged.schedule.length(), asked.schedule.length())
  line("Recorded", build.length())
    + line("Replayed unchanged on {unchanged.worker_count.with_noun("worker")}", before)
    + line("Replayed as asked on {asked.worker_count.with_noun("worker")}", after)
    + line("Saving", before - after)
    + line("As asked, with no queueing", asked.without_queueing)
}

fn line(label: Str, ms: Int) -> Text { "{label}: {ms.with_commas()} ms\n" }

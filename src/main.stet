// The command line, the output and the exit codes. Only this and log_input touch files or streams.
import cli
import io
import system
import ./build { Build }
import ./build_log
import ./canvas
import ./chain_report
import ./chart
import ./lanes
import ./log_input { LogInput }
import ./replay { Changes, Replay }
import ./replay_report
import ./sample
import ./scaling { NoMatch }
import ./schedule { TooLong }
import ./wording

// Shows where a build waited. LOG is CSV with the columns step, worker, start, end and needs, or -
// for standard input.
data Options { command: Command }

type Command =
  | chart(log: cli.FileOrDash, ChartOptions)  // draw the build as SVG
  | chain(log: cli.FileOrDash)  // list the chain that set the finish time, in exact milliseconds
  | replay(log: cli.FileOrDash, ReplayOptions)  // replay the build to see what a change would save
  | sample  // print a made-up log of a forty-minute build

data ChartOptions {
  out: cli.File?,              // save the chart here, and don't print it
  width: canvas.Width = 1400,  // in pixels. A wider chart merges fewer steps
  lanes: lanes.LaneLimit?,     // keep the N busiest workers' lanes, and put the others in one
}

data ReplayOptions {
  workers: replay.WorkerCount?,  // by default, the most steps that the log has running at once
  // run matching steps for 0 to 1000 percent of their time. * is a wildcard
  scale: List<cli.AnyText>,
  order: replay.Order = :recorded,  // prefer the earliest recorded start, or the most work ahead
  out: cli.File?,                   // also save the replay here, as a log for chart and chain
}

Options is cli.Cli { command as "COMMAND" }

ChartOptions is cli.Cli {
  out as "-o --out", width as "-w --width", lanes as "--lanes N"
}

ReplayOptions is cli.Cli {
  workers as "--workers N",
  scale as "--scale PATTERN=PERCENT",
  order as "--order",
  out as "-o --out"
}

const exit_bad_data: u8 = 1
const exit_refused: u8 = 2
const exit_output_lost: u8 = 3

data Failure { exit_code: u8, message: Text }

fn read_log(name: cli.FileOrDash) -> LogInput {
  log_input.read(name) catch e { fail refused("{e}") }
}

fn parse_log(input: LogInput) -> Build {
  build_log.parse(input.contents) catch e { fail refused(e.message) }
}

// This takes the input so that a large log's bytes are freed before the work begins.
fn refuse_to_overwrite(take input: LogInput, out: Path?) {
  path = out else return
  is_at_risk = input.would_be_overwritten_by(path) catch e { fail output_lost(e) }
  if is_at_risk { fail refused("--out would overwrite the log") }
}

fn refused(message: Str) -> Failure { Failure { exit_code: exit_refused, message } }

fn output_lost(error: io.Error) -> Failure {
  Failure { exit_code: exit_output_lost, message: "can't write the output: {error}" }
}

fn write(output: Str, out: Path? = none) {
  io.save_or_print(out, add => add(output)) catch e { fail output_lost(e) }
}

// Prints the message on standard error, with any control characters escaped, and returns the code.
fn complain(exit_code: u8, message: Str) -> u8 {
  io.report(exit_code, "buildwait: {system.unquoted_line(message)}")
}

// Returns the exit code.
fn flag_bad_data(build: Build) -> u8 {
  claim result == if any id in 0..build.steps.size { build.is_flagged(id) } { 1 } else { 0 }

  var exit_code: u8 = 0
  for id in 0..build.steps.size {
    invariant exit_code == if any earlier in 0..id { build.is_flagged(earlier) } { 1 } else { 0 }

    spec before = exit_code
    for at, sentence in wording.early_starts(build, id) {
      invariant exit_code == if at > 0 { 1 } else { before }

      exit_code = complain(exit_bad_data, "bad data: {sentence}")
    }
  }

  exit_code
}

fn read_changes(options: ReplayOptions) -> Changes {
  scales = options.scale.map(argument => {
    typed = system.raw_name_bytes(argument.text())
    scaling.parse(typed.utf8() else fail refused("--scale isn't UTF-8 text"))
      else fail refused("--scale takes PATTERN=PERCENT, with a whole number from 0 to 1000")
  })

  Changes { workers: options.workers, scales, order: options.order }
}

fn replay_or_refuse(build: Build, changes: Changes) -> Replay {
  replay.run(build, changes) catch e {
    fail match e {
      NoMatch(unmatched) => refused("the pattern \"{unmatched.pattern}\" matches no step")
      TooLong(_) => refused("a replay would be too long: its times would have over 15 digits")
    }
  }
}

fn run(command: Command) -> u8 {
  match command {
    :chart(log, options) => {
      input = read_log(log)
      build = parse_log(input)
      refuse_to_overwrite(input, options.out?.path())
      write(chart.svg(build, options.width, options.lanes), options.out?.path())
      flag_bad_data(build)
    }
    :chain(log) => {
      build = parse_log(read_log(log))
      write(chain_report.text(build))
      flag_bad_data(build)
    }
    :replay(log, options) => {
      changes = read_changes(options)
      input = read_log(log)
      build = parse_log(input)
      refuse_to_overwrite(input, options.out?.path())
      asked = replay_or_refuse(build, changes)
      unchanged = replay_or_refuse(build, Changes {})
      if options.out is some(out) { write(replay_report.log(build, asked.schedule), out.path()) }
      write(replay_report.figures(build, unchanged, asked))
      flag_bad_data(build)
    }
    :sample => {
      write(sample.log())
      0
    }
  }
}

fn main() -> u8 {
  options = cli.read<Options>("buildwait") catch e { return cli.report(e) }
  run(options.command) catch failure { complain(failure.exit_code, failure.message) }
}

# Where the Build Waited

`buildwait` turns a build's log into an SVG trace chart. It shows the chain of steps that set the
finish time, with each one's dependency wait, queueing and running time. Below that are all the
steps by worker, with tiny ones merged, and then a plot of busy workers against waiting steps. If
the chain has over 20 steps, the waterfall at the top has the 20 longest, and the rest are named at
the end, under "The chain's other steps". In a browser, hover over a bar or one of those names for
its details.

    stet build -o tmp/buildwait

    tmp/buildwait sample > tmp/log.csv                # a made-up forty-minute build
    tmp/buildwait chart tmp/log.csv -o tmp/build.svg  # or to standard output, without -o
    tmp/buildwait chart tmp/log.csv --width 4000 -o tmp/wide.svg  # merges fewer steps
    tmp/buildwait chart tmp/log.csv --lanes 4 -o tmp/short.svg    # for many workers
    tmp/buildwait chain tmp/log.csv                   # the chain as text, in exact milliseconds
    tmp/buildwait replay tmp/log.csv --workers 16     # what a change would save

The room left of the plots grows to fit the longest name of any worker or step on the chain, up to a
third of the chart's width. A name that still doesn't fit loses its middle, there and under "The
chain's other steps". **Shortened names can look alike.** A larger `--width` gives them more room.

## The log
It's CSV with these columns, and a row for each step. The order of the rows never changes the output.
Give `-` for standard input.

    step,worker,start,end,needs
    configure,w1,0,4000,
    compile a.c,w1,4000,34000,configure
    compile b.c,w2,4200,21000,configure
    link,w1,34250,43250,compile a.c;compile b.c

Times are all whole milliseconds, from any zero, or all RFC 3339 timestamps. `needs` names the
step's prerequisites, with semicolons between them.

A step **waits for prerequisites** from the build's start until the last of them ends. It's then
ready, and **queues** until it starts **running**. The build starts when its first step does. The
chain is traced backward from the step that ended last, each time to the prerequisite that ended
last.

A step's **trail** is the chain traced backward from that step, including itself. When steps tie for
ending last, in the build or among a step's prerequisites, the chain takes:

1. the one whose trail has the least queueing in total;
2. then the one whose trail has more steps, so a step that takes no time can be on the chain;
3. then the one that started later;
4. then the one whose name sorts last, by character code.

Here a step's queueing is its recorded start less the time when it was ready, even in bad data.

If workers' clocks differ, a step can be recorded as starting before a prerequisite ended. It's
flagged as bad data, and is ready when it starts. The chain still goes through that prerequisite,
but each step counts only the queueing and running that lie before the next one's "ready at". The
running time that's left out is shown as "ran N ms more, after a later step started".

**A log can't tell clock skew from a wrong prerequisite,** so this applies however large the error
is. A wrong prerequisite can send the chain through steps that never held the build up. Each flag
says how early its step was, so check any that's more than your clocks could be off by.

`--out` is refused if it's the log's file. If the log is `-` or a pipe, so is any regular file that
ends with exactly the bytes that were read. **A log that's altered on its way in isn't protected,**
so `grep -v lint log.csv | buildwait chart - -o log.csv` replaces log.csv.

## Many workers
Every worker gets a lane, so with a worker for each step, the sample's chart would be 88,856 pixels
tall. With `--lanes 10`, it's 1,112.

`--lanes N`, from 1 to 1,000,000, keeps the lanes of the N workers that were running something for
the most milliseconds. A tie goes to the one whose lane comes first. The others share one lane below
those, named as in "3,658 other workers". It has a row for each kind of step that it holds, from the
top: those on the chain, other flagged ones, and the rest. **A step on the chain, or a flagged one,
still has its own bar.** The rest make one bar, whatever their length, if they overlap or are under a
pixel apart.

The summary, the waterfall and the plots still count every worker. With N workers or fewer, the
option changes nothing.

A worker is **in use** from its first start until just before its last end. The scale of the "busy
workers" plot is the most workers in use in any one millisecond.

`chain` calls queueing "(idle)" whenever the step's own worker was running nothing. **On throwaway
workers that's all of it, and doesn't mean that any were spare.** The step may have been waiting for
its worker to be made.

## Replaying a build
The chain doesn't show what's worth fixing. In the sample, halving the longest step, "generate
schema", would save only 16 seconds, and halving "link app" 153. `replay` finds that out by
scheduling the same steps again, and can save the result to be charted:

    $ tmp/buildwait replay tmp/log.csv --scale 'link app=50' -o tmp/replay.csv
    Recorded: 2,400,647 ms
    Replayed unchanged on 12 workers: 2,289,863 ms
    Replayed as asked on 12 workers: 2,136,454 ms
    Saving: 153,409 ms
    As asked, with no queueing: 1,023,898 ms
    $ tmp/buildwait chart tmp/replay.csv -o tmp/replay.svg

"Unchanged" is a replay with no options. The saving is measured from that, and may be negative. A
step's **work ahead** is its scaled time, plus the greatest work ahead among the steps that need it.
The last line is the greatest of any step, which no number of workers could beat.

| Option | Meaning |
|-|-|
| `--workers N` | From 1 to 1,000,000. The default is the most steps that the log has running in any one millisecond, and at least 1. |
| `--scale PATTERN=PERCENT` | Matching steps run for that percent of their recorded time, rounded down to a millisecond. PERCENT follows the last `=`, and is a whole number from 0 to 1000. PATTERN matches a whole name, case and all, and only `*` is special: it matches any characters, or none. It may be repeated, and only the last that matches a step applies. |
| `--order recorded` | The default. It prefers the earliest recorded start, then the earliest recorded end, then the name that sorts first by character code. |
| `--order longest` | Prefers the most work ahead, and breaks ties as `recorded` does. |
| `--out PATH`, `-o PATH` | Also saves the replay, as asked, as a log in milliseconds. Its rows are in the order that the steps were chosen. |

A replay begins at 0, on workers w1, w2 and so on, which are alike and run one step at a time.
Whenever a worker is free and a step is ready, the preferred step starts on the lowest-numbered free
worker. A step that takes no time is done before the next choice. Even in bad data, every step waits
for all its prerequisites. It's refused if a pattern matches no step, or if either replay would need
times of over 15 digits.

**A replay is an estimate.** It knows nothing of dispatch delays, special workers or shared disks.
And since it never keeps a worker free for a step that's about to be ready, more workers or a quicker
step can occasionally lengthen a build.

## Limits
- **A log that's cut short can pass for a whole one.** The sample's first 2,000 lines are read as a
  build of under 18 minutes, with exit code 0. A cut just after a row's last comma drops that step's
  prerequisites, so its wait for them is called queueing.
- **One step with placeholder times stretches the build, and isn't flagged.** If a step that never
  ran is logged at 0 among times since 1970, the build seems to have taken decades, and all the real
  steps are in the chart's last pixel.
- **A step that starts in a leap second can be refused as ending before it starts.** A leap second
  (:60) is read as the second after it, so 23:59:60.900 comes after 00:00:00.100.
- **A moment's overlap raises a replay's default workers, so `--workers` can show too small a
  saving.** The rows `a,w1,0,60001,` and `b,w1,60000,120000,` overlap by 1 ms, so the unchanged replay
  already has 2 workers, and `--workers 2` saves 0 ms. Compare "Replayed as asked" in two runs that
  both give `--workers`.

## Exit codes
| Exit code | Meaning |
|-|-|
| 0 | All is well. |
| 1 | Bad data: a step started before its prerequisite ended. The output is still made, and flags it. Standard error lists every case. |
| 2 | The command line or the log was refused, and nothing was made. |
| 3 | The output couldn't be written. |

## What's proved
These rules hold for any log and options that are accepted, though they don't rule out a crash.
They're about the numbers that the program works out. **Reading and writing are only tested:** turning
the log's text and the options into names, times and prerequisites, and printing or drawing the
results. "Good data" means that no step is flagged.

**The steps**
- Each row of the log is one step, with the worker, times and prerequisites that were read from it.
  None is lost or made up, and no two share a name.
- A step is flagged if, and only if, it starts before one of its prerequisites ends. It gets as many
  warnings as it has such prerequisites.
- A flagged step is ready when it starts. Any other is ready just when its last prerequisite ends, or
  when the build begins if it has none. No wait is negative.

**The chain**
- Its running and queued times add up to the build's length, from the first start to the last end,
  with no gap or overlap.
- It's traced from a step that ended last, each time to the prerequisite that ended last, back to a
  step that has none. Ties are broken by the four rules under "The log". This holds in bad data too.
- Each step counts just its queueing and running before the next one's "ready at". In good data,
  that includes its whole running time.
- Time before a step's last prerequisite ends is never counted as its queueing.
- A step's idle time is just the part of its counted queueing when its worker was running nothing.
- In good data, no other way of breaking the ties gives a chain with less queueing.
- Adding steps that nothing needs, and that end before the build does, never changes which steps are
  on the chain, even if they're flagged.

**The waterfall and the plots**
- The waterfall gets the chain's 20 longest steps, by counted queueing plus running. The rest are
  "the chain's other steps".
- At each millisecond, each busy worker is counted once. So is each waiting step, as either queued or
  waiting for a prerequisite.
- A plot's peak is the highest of those counts. Its average comes from their exact sum, but the
  division is only tested.
- The figure for the most workers in use is just as defined under "Many workers", and no more than
  that are ever busy at once. That the plot uses it as its scale is only tested.

**The lanes and their bars.** Which lane each step goes in, its row in a worker's own lane, the lanes'
order, and how much time a pixel stands for are only tested.
- Every step is in exactly one bar. A bar is in its steps' row, runs from their earliest start to
  their latest end, and hides no gap of a pixel or more.
- A step on the chain, or a flagged one, is alone in its bar. That doesn't mean it can be seen: tiny
  bars can overlap, and in the shared lane so can two flagged steps of any width.
- In a worker's own lane, only steps under 4 pixels wide are merged. Such steps always merge if
  they're next to each other in a row and under a pixel apart, unless one is on the chain or flagged.
- In the shared lane, steps of any length merge if they overlap or are under a pixel apart, unless
  one is on the chain or flagged.
- With more than N workers, `--lanes N` keeps N lanes, and has one below them for the rest. No
  worker loses its lane to one that was busy for less time. Who wins a tie is only tested.
- The shared lane has every step that's in no other, in at most three rows. Steps of one kind are in
  the same row, and the kinds are in different ones: the chain's, then other flagged ones, then the
  rest. That the bars and flags are drawn on those rows is only tested.
- With N workers or fewer, `--lanes N` leaves the lanes just as they were.

**A replay**
- Every step runs once, for just its scaled time, after all its prerequisites end.
- No worker runs two steps at once, and no step queues while a worker is free. Which ready step goes
  first, and so what `--order` does, is only tested.
- A step's scaled time comes from the last pattern that matches it, and is rounded down. Which names
  a pattern matches is only tested.
- It has as many workers as were asked for. By default, that's the most steps that the log has
  running in one millisecond, and at least 1.
- Each step's work ahead is as defined under "Replaying a build".
- It's never shorter than its figure "with no queueing". That this figure is the greatest work ahead
  is only tested.
- A log with its times and prerequisites has no flagged step, and a chain that adds up to the
  replay's length. That `--out` saves such a log, and that it's accepted, is only tested.

## What's checked as it runs
- Each step comes after its prerequisites in the reader's order, which the proofs rely on. If one
  didn't, the program would stop with exit code 101.
- So it would if a step on the chain, or a flagged one, were in the shared lane's row that merges.

## What's only tested
- Reading the log, including its timestamps and lists of prerequisites, and which logs are refused.
  Generated logs have awkward names, cycles, and their rows and columns in any order, which has to
  make no difference.
- The messages and exit codes, including that standard error lists every case of bad data.
- The table that `chain` prints, which is compared with a plain version. That includes whether each
  "ran N ms more" is just the time that the step ran after a later one on the chain started.
- The SVG. For generated builds, the bars, flags and figures of the waterfall and the lanes are read
  back and compared with the chain and the log. The plots' shapes, scales, peaks and averages are
  compared with a census of each millisecond. The legend is compared with the bars' fills.
- That the chart names each step on the chain just once, in the waterfall or under "The chain's other
  steps". That section's order, tooltips and spacing are read back too.
- The room left of the plots, and which names are shortened to fit it.
- Which color ends up on top in the lanes, by a model of painting and not in a browser.
- That the zero of the log's clock makes no difference, and that skewed clocks add no more to a
  chain step's queueing than they differ by.
- The lanes' order and rows.
- That a chart with `--lanes N` draws at most N + 1 lanes, with the same figures in its summary,
  waterfall and plots, and has the same bytes if there are N workers or fewer.
- Which ready step and which free worker a replay chooses, and the order of its saved rows. Generated
  replays are compared with a plain version that looks at every millisecond.
- Which replays are refused, the five lines that are printed, and that the order of the log's rows
  makes no difference to a replay.
- That `--out` doesn't overwrite the log, or a file that ends with one from standard input.
- Size: logs of 200,000 steps, and chains of 50,000, take about a second, even if they're all ties.
  Each step on the chain is drawn by itself, so a chain that long makes an SVG that's too heavy for a
  browser. One of 3,000 opens in a few seconds. Replaying 200,000 steps takes about a second too, on
  1 worker or 1,000,000. Charting 200,000 workers with `--lanes 10` takes about half a second.

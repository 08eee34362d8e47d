# Where the Build Waited

`buildwait` shows why a software build took as long as it did. It reads a log of the build's steps,
and traces backward from the finish to find the chain of steps that held the build up. It can list
that chain in exact milliseconds, draw the whole build as an SVG chart, and replay the build to
estimate what more workers or a quicker step would save.

## Try it
Build the program, and save a small log. Each row has a step, the worker that ran it, its start and
end in milliseconds, and the steps that it needed.

```sh
stet build -o tmp/buildwait

cat > tmp/small.csv <<'EOF'
step,worker,start,end,needs
configure,w1,0,4000,
compile a.c,w1,4000,34000,configure
compile b.c,w2,4200,21000,configure
compile c.c,w2,21500,52000,configure
link,w1,52250,61250,compile a.c;compile b.c;compile c.c
EOF
```

Then ask what held the build up.

```console
$ tmp/buildwait chain tmp/small.csv
The build took 1m 1.25s. This chain set its finish time (in ms):

ready at  queued  (idle)  running  worker  step
       0       0     (0)    4,000  w1      configure
   4,000  17,500   (700)   30,500  w2      compile c.c
  52,000     250   (250)    9,000  w1      link
   total  17,750   (950)   43,500

17,750 queued + 43,500 running = 61,250 ms
(idle) is the part of the queueing when the step's worker was running nothing.
```

The build starts when its first step does. A step **waits for prerequisites** from then until the
last of them ends. It's then **ready**, and **queues** until it starts **running**. The **chain** is
traced backward from the step that ended last, each time to the prerequisite that ended last, and its
queueing and running add up to the build's length.

Here "compile c.c" was ready after 4 seconds, but queued for another 17.5. Its worker was busy with
"compile b.c" for all but 700 ms of that.

To see the build as a picture, save a chart and open it in a browser. The `sample` command prints the
log of a made-up forty-minute build, which makes a fuller one.

```sh
tmp/buildwait chart tmp/small.csv -o tmp/small.svg
tmp/buildwait sample > tmp/log.csv
tmp/buildwait chart tmp/log.csv -o tmp/build.svg
```

## The chart
Below a summary and a legend, the chart has these parts.

1. The **waterfall** has a row for each step on the chain, with its wait for prerequisites, its
   queueing and its running. If the chain has over 20 steps, just the 20 longest get a row.
2. The **lanes** show every step by worker, with the chain in red. A step that's under 4 pixels wide
   is **tiny**, and tiny neighbors that are under a pixel apart are merged into one bar. A step on the
   chain is never merged, and nor is one that's flagged as [bad data](#bad-data).
3. The **plots** show how many workers were busy, and how many steps were waiting.
4. **"The chain's other steps"** names any that the waterfall had no row for.

Hover over a bar, or a name in that last part, to see its details.

| Option | Meaning |
|-|-|
| `--out PATH`, `-o PATH` | The chart is saved there. Without this, it goes to standard output. |
| `--width N`, `-w N` | The chart is N pixels wide, from 1,000 to 100,000, and 1,400 by default. A wider chart merges fewer steps. |
| `--lanes N` | Only the N busiest workers get their own lanes. |

The room left of the plots grows to fit the longest name of any worker or step on the chain, up to a
third of the chart's width. A name that still doesn't fit loses its middle, there and under "The
chain's other steps". **Shortened names can look alike.** A larger `--width` gives them more room.

### Many workers
Every worker gets a lane, so with a worker for each step, the sample's chart would be 88,856 pixels
tall. With `--lanes 10`, it's 1,112.

`--lanes N`, from 1 to 1,000,000, keeps the lanes of the N workers that were running something for
the most milliseconds. A tie goes to the one whose lane comes first. The others share one lane below
those, named as in "3,658 other workers". It has a row for each kind of step that it holds, from the
top: those on the chain, other flagged ones, and the rest. **A step on the chain, or a flagged one,
still has its own bar.** The rest make one bar, whatever their length, if they overlap or are under a
pixel apart.

The summary, the waterfall and the plots still count every worker. With N workers or fewer, the
option changes nothing.

A worker is **in use** from its first start until just before its last end. The scale of the "busy
workers" plot is the most workers in use in any one millisecond.

`chain` calls queueing "(idle)" whenever the step's own worker was running nothing. **On throwaway
workers that's all of it, and doesn't mean that any were spare.** The step may have been waiting for
its worker to be made.

## The log
A log is CSV with the columns `step`, `worker`, `start`, `end` and `needs`, and a row for each step.
The order of the rows never changes the output. Times are all whole milliseconds, from any zero, or
all RFC 3339 timestamps. `needs` names the step's prerequisites, with semicolons between them.

To read the log from standard input, give `-` as its name.

## Ties
A step's **trail** is the chain traced backward from that step, including itself. When steps tie for
ending last, in the build or among a step's prerequisites, the chain takes:

1. the one whose trail has the least queueing in total;
2. then the one whose trail has more steps, so a step that takes no time can be on the chain;
3. then the one that started later;
4. then the one whose name sorts last, by character code.

Here a step's queueing is its recorded start less the time when it was ready, even in bad data.

## Bad data
If workers' clocks differ, a step can be recorded as starting before a prerequisite ended. It's
flagged as bad data, and is ready when it starts. The chain still goes through that prerequisite,
but each step counts only the queueing and running that lie before the next one's "ready at". The
running time that's left out is shown as "ran N ms more, after a later step started".

**A log can't tell clock skew from a wrong prerequisite,** so this applies however large the error
is. A wrong prerequisite can send the chain through steps that never held the build up. Each flag
says how early its step was, so check any that's more than your clocks could be off by.

## Replaying a build
The chain doesn't show what's worth fixing. In the sample, halving the longest step, "generate
schema", would save only 16 seconds, but halving "link app" would save 153. `replay` finds that out by
scheduling the same steps again, and can save the result to be charted.

```console
$ tmp/buildwait replay tmp/log.csv --scale 'link app=50' -o tmp/replay.csv
Recorded: 2,400,647 ms
Replayed unchanged on 12 workers: 2,289,863 ms
Replayed as asked on 12 workers: 2,136,454 ms
Saving: 153,409 ms
As asked, with no queueing: 1,023,898 ms
$ tmp/buildwait chart tmp/replay.csv -o tmp/replay.svg
```

"Unchanged" is a replay with no options. The saving is measured from that, and may be negative. A
step's **work ahead** is its scaled time, plus the greatest work ahead among the steps that need it.
The last line is the greatest of any step, which no number of workers could beat.

| Option | Meaning |
|-|-|
| `--workers N` | The replay has N workers, from 1 to 1,000,000. The default is the most steps that the log has running in any one millisecond, and at least 1. |
| `--scale PATTERN=PERCENT` | Matching steps run for that percent of their recorded time, rounded down to a millisecond. PERCENT follows the last `=`, and is a whole number from 0 to 1000. PATTERN matches a whole name, case and all, and only `*` is special: it matches any characters, or none. It may be repeated, and only the last that matches a step applies. |
| `--order recorded` | This is the default. It prefers the earliest recorded start, then the earliest recorded end, then the name that sorts first by character code. |
| `--order longest` | It prefers the most work ahead, and breaks ties as `recorded` does. |
| `--out PATH`, `-o PATH` | The replay, as asked, is also saved as a log in milliseconds. Its rows are in the order that the steps were chosen. |

A replay begins at 0, on workers w1, w2 and so on, which are alike and run one step at a time.
Whenever a worker is free and a step is ready, the preferred step starts on the lowest-numbered free
worker. A step that takes no time is done before the next choice. Even in bad data, every step waits
for all its prerequisites. It's refused if a pattern matches no step, or if either replay would need
times of over 15 digits.

**A replay is an estimate.** It knows nothing of dispatch delays, special workers or shared disks.
And since it never keeps a worker free for a step that's about to be ready, more workers or a quicker
step can occasionally lengthen a build.

## Saving with `--out`
`chart` and `replay` replace the file that `--out` names, but refuse to if it's the log's own file. If
the log is `-` or a pipe, they also refuse any regular file that ends with exactly the bytes that were
read. **A log that's altered on its way in isn't protected,** so
`grep -v lint log.csv | tmp/buildwait chart - -o log.csv` can replace log.csv.

## Limits
- **A log that's cut short can pass for a whole one.** The sample's first 2,000 lines are read as a
  build of under 18 minutes, with exit code 0. A cut just after a row's last comma drops that step's
  prerequisites, so its wait for them is called queueing.
- **One step with placeholder times stretches the build, and isn't flagged.** If a step that never
  ran is logged at 0 among times since 1970, the build seems to have taken decades, and all the real
  steps are in the chart's last pixel.
- **A step that starts in a leap second can be refused as ending before it starts.** A leap second
  (:60) is read as the second after it, so 23:59:60.900 comes after 00:00:00.100.
- **A moment's overlap raises a replay's default workers, so `--workers` can show too small a
  saving.** The rows `a,w1,0,60001,` and `b,w1,60000,120000,` overlap by 1 ms, so the unchanged replay
  already has 2 workers, and `--workers 2` saves 0 ms. Compare "Replayed as asked" in two runs that
  both give `--workers`.
- **A very long chain makes an SVG that's too heavy for a browser,** since each of its steps is drawn
  by itself. A chain of 3,000 opens in a few seconds, but one of 50,000 is too much.

## Exit codes
| Exit code | Meaning |
|-|-|
| 0 | All is well. |
| 1 | Bad data: a step started before its prerequisite ended. The output is still made, and flags it. Standard error lists every case. |
| 2 | The command line or the log was refused, and nothing was made. |
| 3 | The output couldn't be written. |

## What's proved
`stet prove` proves the rules in this section for any log and options that are accepted, though they
don't rule out a crash. They're about the numbers that the program works out, after it has read the
log and before it prints or draws anything. "Good data" means that no step is flagged.

**The steps**
- Each row of the log is one step, with the worker, times and prerequisites that were read from it.
  None is lost or made up, and no two share a name.
- A step is flagged if, and only if, it starts before one of its prerequisites ends. It gets as many
  warnings as it has such prerequisites.
- A flagged step is ready when it starts. Any other is ready just when its last prerequisite ends, or
  when the build begins if it has none. No wait is negative.

**The chain**
- Its running and queued times add up to the build's length, from the first start to the last end,
  with no gap or overlap.
- It's traced from a step that ended last, each time to the prerequisite that ended last, back to a
  step that has none. Ties are broken by the four rules under "Ties". This holds in bad data too.
- Each step counts just its queueing and running before the next one's "ready at". In good data,
  that includes its whole running time.
- Time before a step's last prerequisite ends is never counted as its queueing.
- A step's idle time is just the part of its counted queueing when its worker was running nothing.
- In good data, no other way of breaking the ties gives a chain with less queueing.
- Adding steps that nothing needs, and that end before the build does, never changes which steps are
  on the chain, even if they're flagged.

**The waterfall and the plots**
- The waterfall gets the chain's 20 longest steps, by counted queueing plus running. The rest are
  "the chain's other steps".
- At each millisecond, each busy worker is counted once. So is each waiting step, as either queued or
  waiting for a prerequisite.
- A plot's peak is the highest of those counts, and the sum behind its average is exact.
- The figure for the most workers in use is just as defined under "Many workers", and no more than
  that are ever busy at once.

**The lanes and their bars**
- Every step is in exactly one bar. A bar is in its steps' row, runs from their earliest start to
  their latest end, and hides no gap of a pixel or more.
- A step on the chain, or a flagged one, is alone in its bar. That doesn't mean it can be seen: tiny
  bars can overlap, and in the shared lane so can two flagged steps of any width.
- In a worker's own lane, only steps under 4 pixels wide are merged. Such steps always merge if
  they're next to each other in a row and under a pixel apart, unless one is on the chain or flagged.
- In the shared lane's row for steps that are neither on the chain nor flagged, steps of any length
  merge if they overlap or are under a pixel apart.
- Of more than N lanes, `--lanes N` keeps N, and adds one below them for the rest. No worker loses its
  lane to one that was busy for less time. With N lanes or fewer, it leaves them just as they were.
- The shared lane has every step that's in no other, in at most three rows. Steps of one kind are in
  the same row, and the kinds are in different ones: the chain's, then other flagged ones, then the
  rest.

**A replay**
- Every step runs once, for just its scaled time, after all its prerequisites end.
- No worker runs two steps at once, and no step queues while a worker is free.
- A step's scaled time comes from the last pattern that was found to match it, and is rounded down.
- It has as many workers as were asked for. By default, that's the most steps that the log has
  running in one millisecond, and at least 1.
- Each step's work ahead is as defined under "Replaying a build".
- It's never shorter than its figure "with no queueing".
- A log with its times and prerequisites has no flagged step, and a chain that adds up to the
  replay's length.

## What's checked as it runs
The proofs rely on these two rules, which are checked on every run that needs them. If either were
broken, the program would stop with exit code 101.
- The log's reader puts each step after its prerequisites.
- No step on the chain, and no flagged one, is in the shared lane's row that merges.

## What's only tested
Nothing in this section is proved. `stet test --scripts` tries it on examples and generated builds.

**Reading and saving**
- The tests check how the options and the log's text become names, times and prerequisites, and which
  logs are refused. Generated logs have awkward names, cycles, and their rows and columns in any
  order, which has to make no difference.
- They check the messages and exit codes, and that standard error lists every case of bad data.
- They check that `--out` doesn't overwrite the log, or a file that ends with one from `-` or a pipe.

**The chain**
- The table that `chain` prints, with its totals, is compared with a plain version. That includes
  whether each "ran N ms more" is just the time that the step ran after a later one on the chain
  started.
- The tests check that the zero of the log's clock makes no difference, and that skewed clocks add no
  more to a chain step's queueing than they differ by.

**The chart**
- The bars, flags and figures of the waterfall and the lanes are read back from the SVG, and compared
  with the chain and the log. That includes how much time a pixel stands for, which of the shared
  lane's rows merges, and that its bars and flags are drawn on their rows.
- The plots' shapes, scales, peaks and averages are compared with a census of each millisecond. That
  includes scaling the busy workers to the most that are in use.
- The tests check that each worker has one lane, the lanes' order, and each step's row in its
  worker's lane.
- They check that each step on the chain is named just once, in the waterfall or under "The chain's
  other steps". That section's order, tooltips and spacing are read back too.
- They check the room left of the plots, and which names are shortened to fit it.
- They check that a chart with `--lanes N` draws at most N + 1 lanes, and who wins a tie for one. It
  has to have the same figures in its summary, waterfall and plots, and the same bytes if there are N
  workers or fewer.
- The legend is compared with the bars' fills. Which color ends up on top in the lanes is checked by
  a model of painting, and not in a browser.

**A replay**
- Generated replays are compared with a plain version that looks at every millisecond. That covers
  which ready step and which free worker are chosen, and so what `--order` does. It also covers the
  order of the saved rows, and that the figure "with no queueing" is the greatest work ahead.
- The tests check which names a pattern matches, which replays are refused, the five lines that are
  printed, and that the order of the log's rows makes no difference.
- They check that `--out` saves the replay's times and prerequisites, in a log that's accepted.

**Size**
- Logs of 200,000 steps, and chains of 50,000, take about a second, even if they're all ties. So does
  replaying 200,000 steps, on 1 worker or 1,000,000. Charting 200,000 workers with `--lanes 10` takes
  about half a second. The tests run such logs, and check that the time grows in step with their size.

# Reviews

## 2027-01-07, at 64b386f
**No bug found.** All of this was tried on the built program:
- 6,000 random logs with ties, steps that take no time, bad data and shuffled rows. `chain`,
  `chart --lanes` and `replay` agreed with a separate model of the rules.
- 1,500 logs with control characters, markup and odd Unicode in their names. Every chart was valid
  XML, and every saved replay was accepted with the same names.
- Malformed CSV, a log given twice, odd timestamps, 15-digit times and bad values of `--lanes`.
- Output to a link, a pipe, a full device, a missing folder and the log itself.
- 200,000 steps in several shapes, and 3,000,000 prerequisites. Each took under 2 seconds.

### For the owner to decide
None of these breaks a stated rule, but each could hurt a user. The worst is first.
1. **A piped log can be overwritten.** `cat log.csv | buildwait chart - -o log.csv` replaces the log
   with the chart, and exits with 0. NOTES.md names this gap.
2. **A log that's cut short can pass for a whole one.** The sample's first 2,000 lines give "The
   build took 17m 35.002s" and exit code 0, though it took 40 minutes. A cut just after a row's last
   comma drops that step's prerequisites, so its wait for them is called queueing.
3. **Throwaway workers make the figures point away from a shortage of workers.** Give each of the
   sample's steps its own worker, which is the case that `--lanes` is for. The "busy workers" plot is
   then scaled to 3,668, and is the same 2-pixel line whether 1 or 12 are busy. And `chain` calls all
   1,283,916 ms of queueing "(idle)", against 107,852 ms for the same times on 12 workers.
4. **A wrong prerequisite takes over the chain.** Say "link" starts just as "compile" ends, but also
   lists "docs", which ends 50 seconds later. The chain is "docs" and "link", with no "compile".
   "link" is flagged and the exit code is 1. README.md warns of this.
5. **A step on the chain can hide whole steps in the shared lane.** One from 0 to 90 seconds hid a
   20-second step, and the bar of a flagged one, whose marker then seemed to be on the chain's step.
   NOTES.md names the hiding.
6. **A leap second can get a good log refused.** A step from 2016-12-31T23:59:60.900Z to
   2017-01-01T00:00:00.100Z "ends before it starts". NOTES.md says how :60 is read.

## 2027-01-07, a second review, at bd7106a
**One bug found,** which loses data but needs an unusual command line. This review looked where the
first didn't, also on the built program:
- 300 charts in Chromium, from 1,000 to 100,000 pixels wide, with long, Japanese, Hebrew and emoji
  names. No label left the picture, and the only overlaps were in the shared lane, as in 5 above.
- 8,000 random replays with `--scale`, `--order` and `--workers`, whose names and patterns were full
  of `*`, `?`, `\`, `[` and `=`. The figures, saved logs and refusals agreed with a separate model.
  Replaying a saved replay always gave the same length.
- Spreadsheet exports, mixed time zones, file names that aren't UTF-8, hard links, closed streams,
  standard input opened in other ways, and piping the program into itself.
- 1,000,000 cases of bad data, a cycle of 200,000 steps, 100,000 columns, 2 MB names and 5,000
  patterns. Each took under 5 seconds.

### Bug: `--out` can overwrite a log that's given by `< file`
The input is a log with a title line above its header, which a script reads first:

    { echo "build 812"; buildwait sample; } > log.csv
    { read -r title; buildwait chart - -o log.csv; } < log.csv

- **The right answer** is "--out would overwrite the log", exit code 2 and an untouched log, as for a
  plain `< log.csv`. NOTES.md says that "`--out` can't be the log's file, whether that's named or given
  by `< file`". Its one exception is a pipe, and there's none here.
- **The program** replaced log.csv with the chart, printed nothing and exited with 0.

`replay - -o log.csv` loses the log in the same way. So does `buildwait chart - -o log.csv <> log.csv`,
on a log with no title line.

### For the owner to decide
None of these breaks a stated rule, but each could hurt a user. The worst is first.
1. **A moment's overlap can make more workers look useless.** A replay's default workers are the most
   steps that run in any one millisecond, as README.md says, and the saving is measured from there.
   With the rows `a,w1,0,60001,` and `b,w1,60000,120000,`, `replay --workers 2` says "Saving: 0 ms",
   with exit code 0. If "a" ends 1 ms sooner, it says 60,000 ms. On the sample, `--workers 14` saves
   217,995 ms. With a worker for each step and clocks up to 50 ms off, the default became 14, and the
   saving 0.
2. **Long names can all get the same label.** `//services/payments/billing/internal/store:go_default_test`
   and its like for "ledger" and "refunds" are each `//services/pa…o_default_test` in the waterfall.
   The lanes of `ip-10-120-14-11.us-west-2.compute.internal` and its neighbors are each
   `ip-10-120-14-…mpute.internal`. `--width` gives those labels no more room, so in a printed chart
   they can't be told apart. The bars' tooltips have the whole names.
3. **One step with placeholder times spoils the whole chart.** Put the sample's times in milliseconds
   since 1970, and add `cached,worker-1,0,0,` for a step that never ran. The build then "took
   499,722h", the chain is 100% queueing, and all the real steps are in the last pixel. Nothing is
   flagged, and the exit code is 0. The waterfall's bars also cover the first digits of its figures.

# Reviews

## 2027-01-07, at 64b386f
**No bug found.** All of this was tried on the built program:
- 6,000 random logs with ties, steps that take no time, bad data and shuffled rows. `chain`,
  `chart --lanes` and `replay` agreed with a separate model of the rules.
- 1,500 logs with control characters, markup and odd Unicode in their names. Every chart was valid
  XML, and every saved replay was accepted with the same names.
- Malformed CSV, a log given twice, odd timestamps, 15-digit times and bad values of `--lanes`.
- Output to a link, a pipe, a full device, a missing folder and the log itself.
- 200,000 steps in several shapes, and 3,000,000 prerequisites. Each took under 2 seconds.

### For the owner to decide
None of these breaks a stated rule, but each could hurt a user. The worst is first.
1. **A piped log can be overwritten.** `cat log.csv | buildwait chart - -o log.csv` replaces the log
   with the chart, and exits with 0. NOTES.md names this gap.
2. **A log that's cut short can pass for a whole one.** The sample's first 2,000 lines give "The
   build took 17m 35.002s" and exit code 0, though it took 40 minutes. A cut just after a row's last
   comma drops that step's prerequisites, so its wait for them is called queueing.
3. **Throwaway workers make the figures point away from a shortage of workers.** Give each of the
   sample's steps its own worker, which is the case that `--lanes` is for. The "busy workers" plot is
   then scaled to 3,668, and is the same 2-pixel line whether 1 or 12 are busy. And `chain` calls all
   1,283,916 ms of queueing "(idle)", against 107,852 ms for the same times on 12 workers.
4. **A wrong prerequisite takes over the chain.** Say "link" starts just as "compile" ends, but also
   lists "docs", which ends 50 seconds later. The chain is "docs" and "link", with no "compile".
   "link" is flagged and the exit code is 1. README.md warns of this.
5. **A step on the chain can hide whole steps in the shared lane.** One from 0 to 90 seconds hid a
   20-second step, and the bar of a flagged one, whose marker then seemed to be on the chain's step.
   NOTES.md names the hiding.
6. **A leap second can get a good log refused.** A step from 2016-12-31T23:59:60.900Z to
   2017-01-01T00:00:00.100Z "ends before it starts". NOTES.md says how :60 is read.

# Notes

## Open questions about the spec
- **What does the chain follow when a step queued?** It could follow the step that held the worker. It follows prerequisites alone, and shows the gap as queueing, since the spec gives the chain waiting times of its own.
- **Does bad data stop the chart?** The spec says "flagged", so it doesn't. The output is still made, and the exit code is 1.
- **When was a step ready, if it started before its prerequisite ended?** Ignoring that prerequisite would turn a few milliseconds of clock skew into minutes of queueing that never happened. So the step counts as ready when it started, and the chain counts the overlap once, for the later step. A prerequisite that hadn't even started by then can't have held the step up, so it's flagged and otherwise ignored.
- **When did the build begin?** The log doesn't say, so it's when the first step started.

## Rules that must always hold
1. The chain's running and waiting times add up to the build's length, to the millisecond.
2. The chain is what really held the build up: it ends with a step that ended last, and each step on it comes after the prerequisite that it waited for longest.
3. A step is ready when its last prerequisite ends. Time before that is never called queueing, and no wait is negative.
4. A step on the chain is never merged away, and merging loses no other step.
5. Every step that's recorded as starting before a prerequisite ended is flagged as bad data, and no other step is.
6. The plot counts each busy worker once, and each waiting step once, as either queued or waiting for a prerequisite.

## Other rules
- A log is refused if it has no steps, a blank or repeated step name, a blank worker, a semicolon in a step's name, a step that ends before it starts, a prerequisite that isn't in the log, or a cycle of prerequisites.
- Columns are found by name, in any order or case, and other columns are ignored. Spaces around a cell or a prerequisite's name are dropped.
- A time in milliseconds has at most 15 digits. A timestamp loses whatever is finer than a millisecond.
- The order of the rows never changes the output. If steps tie for ending last, in good data the chain takes the one that started later, so a step that takes no time can be on it.
- A step is tiny if it's under 4 pixels wide. Tiny steps merge if they're next to each other in one row, under a pixel apart.
- In the lanes, a step on the chain is at least 3 pixels wide, and is painted over any longer step. Two tiny ones at the same spot still overlap, but each has its own bar.
- The waterfall names the chain's 20 longest steps, and totals the others in one row. The lanes and the `chain` command have every one.
- A worker may run steps side by side. That isn't bad data: it gets more rows, and counts as one busy worker.
- Workers are sorted by name, and by the value of a number at the name's end.
- Each plot has its own scale, and shows the average over each pixel. A count of 1 or more is at least 2 pixels high.
- The chart names the first 5 cases of bad data, and marks every flagged step in its lane.
- `--out` can't be the file that's named as the log.

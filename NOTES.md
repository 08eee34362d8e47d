# Notes

## Open questions about the spec
- Should `chart /dev/stdin -o copy.csv < log.csv` be refused? Rule 16 is taken to be about `-` and pipes. Here the log's name leads to log.csv, which is protected, so its copy is replaced as it would be for `chart log.csv`.

## Rules that must always hold
1. The chain's running and waiting times add up to the build's length, to the millisecond, and none is negative.
2. The chain ends with a step that ended last. Even in bad data, it follows the prerequisite that ended last, back to a step that has none.
3. A step is ready when its last prerequisite ends, or when it starts if it's flagged. Even in bad data, time before its last prerequisite ends is never called its queueing, and no wait is negative.
4. A step on the chain is never merged away, even in the shared lane, and merging loses no other step.
5. Every step that's recorded as starting before a prerequisite ended is flagged as bad data, and no other step is.
6. The plot counts each busy worker once, and each waiting step once, as either queued or waiting for a prerequisite.
7. In good data, no other way of breaking the ties gives a chain with less queueing.
8. Adding a step that nothing needs, and that ends before the build does, never changes which steps are on the chain, even if it's flagged.
9. Every step on the chain is named in the chart, either in the waterfall or under "The chain's other steps", and never in both.
10. In a replay, every step runs once, for just its scaled time, after all its prerequisites end, and no worker runs two steps at once.
11. No step queues while any of the replay's workers is free.
12. `chain` accepts a replay's saved log, flags nothing, and adds up to the "Replayed as asked" figure, which is never below the one with no queueing.
13. With `--lanes N`, the chart has at most N + 1 lanes.
14. `--lanes` changes no figure in the summary, the waterfall or the plots.
15. With N workers or fewer, `--lanes N` changes nothing in the chart.
16. `--out` never overwrites a file that ends with the log just read from standard input.
17. In the shared lane, no bar covers one of another kind: on the chain, flagged, or neither.
18. With no shared lane, no name over 28 characters wide, and all workers in use at some one time, the plots begin 220 pixels from the left and "busy workers" is scaled to all the workers, so the chart is exactly as it has always been.

## Other rules
- A log is refused if it has no steps, a blank or repeated step name, a blank worker, a semicolon in a step's name, a step that ends before it starts, a prerequisite that isn't in the log, or a cycle of prerequisites.
- Columns are found by name, in any order or case, and other columns are ignored, but no two may share a name. Spaces around a cell or a prerequisite's name are dropped, but a space outside a cell's quotes is refused.
- A time in milliseconds has at most 15 digits. A timestamp loses whatever is finer than a millisecond, and a leap second (:60) is read as the second after it.
- The order of the rows never changes the output.
- The chain follows prerequisites alone, and never the step that held a worker.
- A step on the chain that counts nothing is still listed, highlighted and unmerged, at its recorded time in its lane.
- In `chain`, "ready at" is never later than the next step's, (idle) covers only counted queueing, and "ran N ms more" is left out at 0.
- The chart's summary, its waterfall and the chain's queueing in the lanes show what `chain` counts. The lanes' bars and the plots show recorded times.
- A tooltip gives the recorded times, and its "last for" breaks ties as the chain does. A chain step's adds a line with what the chain counts, if that differs.
- A step is tiny if it's under 4 pixels wide. In a worker's own lane, tiny steps merge if they're next to each other in one row, under a pixel apart.
- In the shared lane, a step on the chain or a flagged one neither joins two other steps into a bar nor splits them, and isn't in a merged bar's count. The lane's note counts every step.
- In the shared lane, flagged steps can overlap each other in their row, and so can the chain's in bad data. Shorter ones are painted over longer ones.
- In the lanes, a step on the chain is at least 3 pixels wide, and is painted over any longer step. Two tiny ones at the same spot still overlap, but each has its own bar.
- In the lanes, only the chain's steps are a strong red. The paler lines that join them go under every bar. No outline is paler than its shape, so a crowd of bars or flags stays visible.
- The waterfall names the chain's 20 longest steps, by counted time, and totals the others in one row. The lanes and the `chain` command have every one.
- "The chain's other steps" is in the chain's order, several to a line, and is never cut short. Each name is on a patch of its own, is shortened as in the waterfall, and has the tooltip that its waterfall bar would have had.
- No names in that section overlap or leave the picture. Each is stretched or squeezed to the width that it would have in a terminal, whatever the reader's fonts.
- A worker may run steps side by side. That isn't bad data: its own lane gets more rows, and it counts as one busy worker.
- The room left of the plots includes the margins, and is from 220 pixels to a third of the width, rounded down. A name's length is its width in a terminal, with each control character shown as one character.
- Workers are sorted by name, and by the value of a number at the name's end.
- Each plot has its own scale, and shows the average over each pixel. A count of 1 or more is at least 2 pixels high.
- The chart names the first 5 cases of bad data, and marks every flagged step in its lane.
- A log from a pipe that has a name, such as `<(cat log.csv)` or a piped /dev/stdin, is protected from `--out` as `-` is. If the log's name leads to a regular file, only that file is protected, and a copy of it can be replaced.
- If `--out` has to be compared with the log and can't be read, it's left alone, and the exit code is 3.
- A step that took no time runs in no millisecond, so it adds nothing to a replay's default workers. In the replay, it still waits for a free worker.
- Only `--workers` is limited to 1,000,000, and not its default. A count of workers is printed with commas, as in "1,000 workers".
- A `--scale` percent is just digits, with no sign or spaces. A pattern isn't trimmed, and may begin with a dash. It counts as matching a step even if a later pattern overrides it. If several match nothing, the first is named.
- A replay's log is saved before its figures are printed, so none are printed if it can't be saved. Each row lists its prerequisites once, sorted by character code.

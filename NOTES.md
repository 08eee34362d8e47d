# Notes

## Rules that must always hold
1. The chain's running and waiting times add up to the build's length, to the millisecond, and none is negative.
2. The chain ends with a step that ended last. Even in bad data, it follows the prerequisite that ended last, back to a step that has none. In good data, no other way of breaking the ties gives a chain with less queueing.
3. Adding a step that nothing needs, and that ends before the build does, never changes which steps are on the chain, even if it's flagged.
4. A step is ready when its last prerequisite ends, or when it starts if it's flagged. Even in bad data, time before its last prerequisite ends is never called its queueing, and no wait is negative.
5. Every step that's recorded as starting before a prerequisite ended is flagged as bad data, and no other step is.
6. A step on the chain, or a flagged one, is never merged away, even in the shared lane, and merging loses no other step.
7. Every step on the chain is named in the chart, either in the waterfall or under "The chain's other steps", and never in both.
8. The plots count each busy worker once, and each waiting step once, as either queued or waiting for a prerequisite.
9. With `--lanes N`, the chart has at most N + 1 lanes, and no bar in the shared one covers a bar of another kind: on the chain, flagged, or neither. The option changes no figure in the summary, the waterfall or the plots, and with N workers or fewer it changes nothing at all.
10. In a replay, every step runs once, for just its scaled time, after all its prerequisites end. No worker runs two steps at once, and no step queues while any worker is free.
11. `chain` accepts a replay's saved log, flags nothing, and adds up to the "Replayed as asked" figure, which is never below the one with no queueing.
12. `--out` never overwrites the log's own file. If the log is `-` or a pipe, even one with a name such as `<(cat log.csv)` or a piped /dev/stdin, it also never overwrites a regular file that ends with the bytes that were read. A file that has to be compared with them and can't be read is left alone, and the exit code is 3. If the log's name leads to a regular file, even by /dev/stdin, a copy of that file can be replaced.

## Other rules

### Reading a log
- A log is refused if it has no steps, a blank or repeated step name, a blank worker, a semicolon in a step's name, a step that ends before it starts, a prerequisite that isn't in the log, or a cycle of prerequisites.
- Columns are found by name, in any order or case, and other columns are ignored, but no two may share a name. Spaces around a cell or a prerequisite's name are dropped, but a space outside a cell's quotes is refused.
- A time in milliseconds has at most 15 digits. A timestamp loses whatever is finer than a millisecond.

### The chain
- The chain follows prerequisites alone, and never the step that held a worker.
- A step on the chain that counts nothing is still listed, and is highlighted at its recorded time in its lane.
- In `chain`, "ready at" is never later than the next step's, and "ran N ms more" is left out at 0.

### The chart
- The summary, the waterfall and the chain's queueing in the lanes show what `chain` counts. The lanes' bars and the plots show recorded times.
- A tooltip gives the recorded times, and its "last for" breaks ties as the chain does. A chain step's adds a line with what the chain counts, if that differs.
- The chart names the first 5 cases of bad data, and marks every flagged step in its lane.
- The waterfall totals the steps that it doesn't name in one row.
- "The chain's other steps" is in the chain's order, several to a line, and is never cut short. Each name is on a patch of its own, and has the tooltip that its waterfall bar would have had. It's stretched or squeezed to the width that it would have in a terminal, whatever the reader's fonts, so no names overlap or leave the picture.
- The room left of the plots includes the margins, and is from 220 pixels to a third of the width, rounded down. A name's length is its width in a terminal, with each control character shown as one character.
- Each plot has its own scale, and shows the average over each pixel. A count of 1 or more is at least 2 pixels high.

### The lanes
- Workers are sorted by name, and by the value of a number at the name's end.
- A worker may run steps side by side. That isn't bad data: its own lane gets more rows.
- Steps only merge with their neighbors in a row. So in a worker's own lane, a step on the chain or a flagged one splits the tiny steps around it. In the shared lane it's in another row, so it neither joins nor splits the others, and it's counted in the lane's note but in no merged bar.
- A step on the chain is at least 3 pixels wide, and is painted over any longer step. Where flagged steps overlap in the shared lane, or the chain's do in bad data, the shorter is on top too.
- Only the chain's steps are a strong red. The paler lines that join them go under every bar. No outline is paler than its shape, so a crowd of bars or flags stays visible.

### A replay
- A step that took no time runs in no millisecond, so it adds nothing to a replay's default workers. In the replay, it still waits for a free worker.
- Only `--workers` is limited to 1,000,000, and not its default. A count of workers is printed with commas, as in "1,000 workers".
- A `--scale` percent is just digits, with no sign or spaces. A pattern isn't trimmed, and may begin with a dash. It counts as matching a step even if a later pattern overrides it. If several match nothing, the first is named.
- A replay's log is saved before its figures are printed, so none are printed if it can't be saved. Each row lists its prerequisites once, sorted by character code.

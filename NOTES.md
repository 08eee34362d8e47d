# Notes

## Open questions about the spec
- **What does the chain follow when a step queued?** It could follow the step that held the worker. It follows prerequisites alone, and shows the gap as queueing, since the spec gives the chain waiting times of its own.
- **Does bad data stop the chart?** The spec says "flagged", so it doesn't. The output is still made, and the exit code is 1.
- **When was a step ready, if it started before its prerequisite ended?** Ignoring that prerequisite would turn a few milliseconds of clock skew into minutes of queueing that never happened. So the step counts as ready when it started, and the chain counts the overlap once, for the later step. A prerequisite that hadn't even started by then can't have held the step up, so it's flagged and otherwise ignored.
- **When did the build begin?** The log doesn't say, so it's when the first step started.

## Rules that must always hold
1. The chain's running and waiting times add up to the build's length, to the millisecond.
2. The chain is what really held the build up: it ends with a step that ended last, and each step on it comes after the prerequisite that it waited for longest.
3. A step is ready when its last prerequisite ends. Time before that is never called queueing, and no wait is negative.
4. A step on the chain is never merged away, and merging loses no other step.
5. Every step that's recorded as starting before a prerequisite ended is flagged as bad data, and no other step is.
6. The plot counts each busy worker once, and each waiting step once, as either queued or waiting for a prerequisite.

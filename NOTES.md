# Notes

## Open questions about the spec
None.

## Rules that must always hold
In these, a call that a person has is in flight, `done` is its success, `back` is a failure and `drop` is a failure for good.

1. A step that didn't succeed is never undone.
2. Unwinding undoes each completed step once, and leaves none behind. A call may be sent again after a failure, but no step or undo succeeds twice.
3. Steps in a sequence are undone in reverse order, and only after the branches still in flight have answered.
4. A workflow is refused if a step that can fail for good may finish after an irreversible one.
5. Once an irreversible step has succeeded, the workflow is never unwound.
6. A claim is never stranded. Every state has a row for each outcome that can come, and has a call in flight or is an ending. From every state, an ending can be reached.
7. A step starts only after those before it in a sequence, and an alternative only after those before it have failed and been unwound.
8. A run that ends as `completed` has done every step on one path, and has left nothing of another alternative standing.
9. After a cancel, no step starts unless an irreversible one has succeeded, and only then is the cancel reported as refused.
10. A table that's within the row limit is printed whole, and one that's over it is refused, never cut short. With the same limit, `check` accepts just the workflows that `table` prints.
11. A call with N tries is sent at most N times, and at most N more each time that a person hands it back. It's only handed over after they've all failed, and is never sent while a person has it.
12. Only an `escalate` step can be dropped, and only while a person has it. Its own failures alone never start the next alternative, and once it's dropped, it's never sent or handed over again.
13. A person who has a step that has been given up, or that keeps a cancel pending, is always recalled. A step is only recalled while a person has it, and at most once for each hand over. An undo never is.

## Other rules

### Running a workflow
- Nothing chooses an alternative by a claim's data.
- When a group is unwound, each of its parallel branches is undone as soon as it has stopped, without waiting for the others. The steps before the group wait for all of them.
- A cancel that comes while the workflow is already failing changes nothing, and the ending is `failed`. If the cancel came first, the ending is `canceled`.
- An irreversible step that fails, is handed back or is dropped while a cancel is pending is no longer in flight, whatever tries it has left. So the cancel goes ahead, unless another irreversible step is in flight.
- A step that fails while a cancel is pending is held back. If the cancel is then refused, it keeps its count, and gets `start NAME`, or `hand over NAME` if its tries have run out.
- A step is recalled in the row that gives it up. An irreversible one is recalled in the row in which a cancel becomes pending, and the others only if that cancel goes ahead.
- After a recall, the person still has the step, with the same answers. If the cancel is then refused, the recall isn't taken back, and `back` retries the step.
- A count of tries is forgotten once its call has succeeded, failed for good, been handed back or been given up. An undo is never given up, so it keeps its count through a cancel or a failure elsewhere.

### Reading a workflow
- Names are ASCII letters, digits, `_`, `-` and `.`, begin with a letter, and aren't keywords. No two steps or undo actions share one.
- `tries`, `escalate`, `drop` and `recall` can be names. But an undo named `escalate` is a mistake, since its real name has probably been left out.
- The N of `tries N` is written in digits alone. So `03` is 3, and `+3` and `3.0` are mistakes.
- A step with both `retry` and `escalate` is a mistake, which is reported at the second of those words.
- A group can't be empty. A step can be inside 999 groups, and one inside 1,000 is a mistake.
- A line ends with LF or CR LF. Any other line break, such as a lone CR, a form feed or U+2028, is a mistake, even in a comment.

### Warnings and refusals
- An irreversible step that failed doesn't count as having happened, so "pay by transfer, or else by check" is accepted. But having an alternative doesn't excuse a step that can fail for good after an irreversible one.
- An alternative after one that can't fail gets a warning. It's left out of the table, and isn't a reason to refuse the workflow.
- Warnings about an undo's tries come after those about alternatives, in the order written. Each gives the line of the word `step`. A step that never runs gets one too, and there's no way to quiet it.
- All three commands print warnings on standard error, before any refusal. Warnings don't change the exit code.
- A mistake in the file, or a step that can fail for good after an irreversible one, is reported without any mention of size.
- A refused workflow prints nothing on standard output, however few rows its trace would take.

### The table and the command
- Recalls come first among a row's actions, in the order that their steps are written.
- A trace that stops before an ending lists the calls in flight, and marks a person's, as in `The workflow is waiting for return (with a person), book.`
- The rows that count toward the limit are the lines under the heading, including `begin`. After an irreversible step, they repeat for each mix of alternatives that ran, and the repeats count.
- `--max-rows` takes a whole number from 1 to 2^63 - 1.
- The exit code is 141 if the reader of a pipe stops early. If memory runs out, no rows are printed, and the code is 102 unless the system kills the program first.

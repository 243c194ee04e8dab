# Notes

## Open questions about the spec
None.

## Rules that must always hold
1. A step that didn't succeed is never undone.
2. Unwinding undoes each completed step once: none twice, and none is left behind. No step succeeds twice.
3. Steps in a sequence are undone in reverse order, and only after the branches still in flight have answered.
4. A workflow is refused if a step that can fail for good may finish after an irreversible one.
5. Once an irreversible step has succeeded, the workflow is never unwound.
6. A claim is never stranded. Every state has a row for each outcome that can come, and has a call in flight or is an ending. From every state, an ending can be reached.
7. A step starts only after those before it in a sequence, and an alternative only after those before it have failed and been unwound.
8. A run that ends as `completed` has done every step on one path, and has left nothing of another alternative standing.
9. After a cancel, no step starts unless an irreversible one has succeeded, and only then is the cancel reported as refused.
10. With the same limit, `check` accepts a workflow exactly when `table` prints its table.
11. A table is never cut short to fit. It's printed whole, with no more rows than the limit, or it's refused.
12. A workflow is only refused for its size if its table really has more rows than the limit.
13. A call with `tries N` is sent at most N times, and at most N more each time that a person hands it back.
14. A call is only handed over after all its tries have failed, and is never sent while a person has it.
15. An `escalate` step can only be dropped while a person has it, and its own failures alone never start the next alternative. No other call can be dropped.
16. A step that has been dropped is never sent or handed over again.
17. A person is never left holding a step that has been given up, or that keeps a cancel pending, without a recall.
18. A step is only recalled while a person has it, and at most once for each hand over. An undo never is.

In all of these, a call that a person has is in flight, `done` is its success, `back` is a failure and `drop` is a failure for good. An `escalate` step without `tries` has `tries 1`.

## Other rules
- An alternative is a fallback. They're tried in order, and one that fails is unwound before the next starts. Nothing chooses a branch by a claim's data.
- A cancel is for the whole workflow, and can come in any state but an ending. A step in flight isn't interrupted. It's waited for, and undone if it succeeds.
- Every step that isn't marked `retry` can fail for good, however many tries it has. An `escalate` step only does so by being dropped, but that's enough for rule 4 to refuse it after an irreversible step, or in parallel with one. A `retry` step or an undo never does.
- An irreversible step that failed doesn't count as having happened. So "pay by transfer, or else by check" is accepted.
- An alternative doesn't excuse a step that can fail for good after an irreversible one. That workflow is refused.
- An undo that fails is sent again until it succeeds or its tries run out, and "once" means that it succeeds once.
- A cancel that comes while the workflow is already failing changes nothing, and the ending is `failed`. If the cancel came first, the ending is `canceled`.
- When a group is unwound, each of its parallel branches is undone as soon as it has stopped, without waiting for the others. The steps before the group wait for all of them.
- A step that fails after it has been given up is neither retried nor handed over. An undo is never given up, so it keeps its count through a cancel or a failure elsewhere.
- An irreversible step that fails, is handed back or is dropped while a cancel is pending is no longer in flight, whatever tries it has left. So the cancel goes ahead, unless another irreversible step is in flight.
- A count is forgotten once its call has succeeded, failed for good, been handed back or been given up. States that would differ only in forgotten counts are one state.
- Names are ASCII letters, digits, `_`, `-` and `.`, begin with a letter, and aren't keywords. No two steps or undo actions share one.
- A step with both `retry` and `escalate` is reported at the second of those words.
- The N of `tries N` is written in digits alone. So `03` is 3, and `+3` and `3.0` are mistakes.
- A group can't be empty.
- A line ends with LF or CR LF. Any other line break, such as a lone CR, a form feed or U+2028, is a mistake, even in a comment.
- Nesting is limited to 1,000 levels, and the top level is the first. So a step can be inside 999 groups, and one inside 1,000 is a mistake.
- An alternative after one that can't fail gets a warning. It's left out of the table, and isn't a reason to refuse the workflow.
- Warnings about misleading `tries` come after those about alternatives, in the order written, and a step that can never run gets one too. Each gives the line of the word `step`. No warning changes the exit code.
- A mistake in the file, or a step that can fail for good after an irreversible one, is reported without any mention of size. Warnings come before a refusal.
- The limit never changes a table that's within it, or its state numbers.
- `--max-rows` is read as a signed 64-bit number, so 2^63 or more is a wrong command line. No table could come near that.
- States after an irreversible step still remember which alternatives ran, so their rows repeat. The repeats count toward the limit.

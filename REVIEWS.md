# Reviews

## 2027-01-09, at 5ebbb40

**No bug found.**

### What was tried
All of it ran through the built program.
- About 40,000 random workflows of up to 9 steps, with `tries`, `retry`, `escalate`, irreversible steps, comments and mixed line endings, against a model written for this review. Of those, 28,392 were accepted, and each of their 21 million rows had the model's phase, outcome and actions. The 10,398 that were refused for a late failure were just those in which the model found one. The rest had over 20,000 rows, and were skipped.
- For each accepted one, a random trace with bare and named outcomes, and a limit of just its rows and of one fewer.
- Odd text: steps and undos named `cancel`, `ok`, `drop`, `tries` and `escalate`, odd numbers of tries, words out of order, NUL, byte-order marks, non-ASCII names and a name of 1 MB. Also examples/claim.flow cut at each byte, written twice, and put inside a group.
- Files and streams: links, a folder, a slow pipe, a named pipe, odd file names, a full or closed output, and a table piped back in.
- 28 large workflows: long, wide, 999 groups deep, and with 20,000 warnings or refusals.

### For the owner to decide
Each of these follows the documents, or needs an unlikely workflow, but could hurt a user. The worst is first.

1. **A forgotten undo name silently swallows `escalate`.** `alternatives { step garage tries 2 undo escalate step other undo un_other }` is accepted with no warning, and `escalate` becomes the undo's name. So `fail fail` starts `other`, and no person is asked. The same slip with `retry` is reported. The ticket says that `escalate` can be a name. Should an undo with that name get a warning?
2. **Repeated rows can get a modest workflow refused.** Take 10 two-way choices, an irreversible step, and then 4 parallel steps with `tries 3 irreversible retry`. That's 25 steps, and it's refused for its size, as it is with 9 choices. Its table has 4,765,673 rows, but only 35,321 once states that behave alike are merged. NOTES.md says that the repeats count. Should they?
3. **Nothing tells a person that their step is no longer wanted.** With `alternatives { parallel { step garage undo ug escalate step parts undo up } step other undo uo }`, the outcomes `fail parts:fail` give a row with no action, still in the phase `forward`. `other` waits for the person, who may go on to book a garage that's then undone. A cancel is as silent. So with `step car undo release step pay irreversible escalate`, after `ok fail cancel`, the person can still pay, and the cancel is then refused. Should a row tell them?
4. **Some workflows of thousands of steps take a minute or so.** README.md says that a refusal costs about what a table at the limit does, and gives 3 s for 1,000 choices. But 24 choices, a group of 1,000 alternatives and then 1,000 parallel steps took about 50 s to refuse. 24 choices and then 999 nested parallel groups took 70 s. The limit doesn't bound memory either, as README.md warns: 40,000 steps in a sequence are within it, and took 66 s and 6.2 GB. None of these looks like a real claim.

## 2027-01-09, at b5e18ab

**No bug found.** This second review looked where the one above didn't.

### What was tried
All of it ran through the built program.
- State numbers, the order of rows, which states are merged, and the columns' alignment. 35,437 random tables of up to 25 steps matched a new model in every cell of their 21 million rows.
- The tickets' promises that older workflows keep their tables and traces. 32,244 random workflows gave the same output as builds from before `escalate`, and those without `tries` as builds from before `tries` and before the row limit. Large ones took about as long as they did before `tries`.
- What's said about a wrong workflow. About 208,000 random files, most with a word dropped, added, doubled, replaced or swapped, went to a separate parser too. Each mistake's line and column was right, and so were the steps and lines in each warning and each refusal for a late failure.
- The command line: `--max-rows` in each position, twice and with 17 values, `--`, the help, malformed outcomes, control characters, and a trace of 100,000 outcomes.
- A full or closed standard error, stalled non-blocking pipes, a terminal, signals while reading and printing, and limits on the stack, memory and file size. A table that was cut short never exited with 0.
- README.md's row counts, which are exact, and all but one row of its times and memory. The memory was close, and the times were up to twice as long here. About 1,000 random workflows of 30 to 300 steps each took under a second.

### For the owner to decide
Each of these follows the documents, but could hurt a user. The worst is first.

1. **An answer that's delivered twice can pay a claim twice.** Take `alternatives { step transfer tries 2 irreversible step cheque irreversible }`. If the first `transfer:fail` arrives twice, the repeat counts as the second try's, and gives `start cheque` while that try is still in flight. Its `transfer:ok` then has no row. README.md leaves this to the engine, but only says so under "Where the proofs stop". Should "Reading the table" say it, or should calls and outcomes carry the try's number?
2. **Editing a workflow changes what its state numbers mean, and a table doesn't say which workflow it's for.** README.md says that an engine keeps only a state's number. With `step car undo release step parts undo return step pay irreversible`, a claim that has its car is in state 2. Swap the first two steps, and in the new table's state 2 the parts are ordered and the car isn't. There, `cancel car:fail` gives `undo parts with return`, and the claim's own `parts:ok` has no row. Should README.md say that a claim has to finish on the table that it began with, or should a table carry a fingerprint?
3. **`tries 3 retry` at the end of a step doesn't limit the step.** `step order undo return tries 3 retry` reads like three tries and then a person. But the tries are the undo's, so `order` is retried for ever and nobody is told. With `escalate` in place of `retry`, it gets one try. That's what the tickets ask for. Should a `retry` or `escalate` step get a warning if only its undo has `tries`?
4. **A cancel that comes just after the ending has no row.** `trace examples/claim.flow ok ok ok ok ok ok cancel` exits with 1, where a cancel one outcome earlier gets `refuse cancel`. The owner's sample tables have no rows for endings, but NOTES.md says that a cancel "can come in any state". What should an engine tell whoever canceled?

The owner has already ruled on the repeats in point 2 of the review above. The ticket for the row limit (a4873e6) says "Leave the repeated rows after an irreversible step as they are."

# Reviews

## 2027-01-09, at 5ebbb40

**No bug found.**

### What was tried
All of it ran through the built program.
- About 40,000 random workflows of up to 9 steps, with `tries`, `retry`, `escalate`, irreversible steps, comments and mixed line endings, against a model written for this review. Of those, 28,392 were accepted, and each of their 21 million rows had the model's phase, outcome and actions. The 10,398 that were refused for a late failure were just those in which the model found one. The rest had over 20,000 rows, and were skipped.
- For each accepted one, a random trace with bare and named outcomes, and a limit of just its rows and of one fewer.
- Odd text: steps and undos named `cancel`, `ok`, `drop`, `tries` and `escalate`, odd numbers of tries, words out of order, NUL, byte-order marks, non-ASCII names and a name of 1 MB. Also examples/claim.flow cut at each byte, written twice, and put inside a group.
- Files and streams: links, a folder, a slow pipe, a named pipe, odd file names, a full or closed output, and a table piped back in.
- 28 large workflows: long, wide, 999 groups deep, and with 20,000 warnings or refusals.

### For the owner to decide
Each of these follows the documents, or needs an unlikely workflow, but could hurt a user. The worst is first.

1. **A forgotten undo name silently swallows `escalate`.** `alternatives { step garage tries 2 undo escalate step other undo un_other }` is accepted with no warning, and `escalate` becomes the undo's name. So `fail fail` starts `other`, and no person is asked. The same slip with `retry` is reported. The ticket says that `escalate` can be a name. Should an undo with that name get a warning?
2. **Repeated rows can get a modest workflow refused.** Take 10 two-way choices, an irreversible step, and then 4 parallel steps with `tries 3 irreversible retry`. That's 25 steps, and it's refused for its size, as it is with 9 choices. Its table has 4,765,673 rows, but only 35,321 once states that behave alike are merged. NOTES.md says that the repeats count. Should they?
3. **Nothing tells a person that their step is no longer wanted.** With `alternatives { parallel { step garage undo ug escalate step parts undo up } step other undo uo }`, the outcomes `fail parts:fail` give a row with no action, still in the phase `forward`. `other` waits for the person, who may go on to book a garage that's then undone. A cancel is as silent. So with `step car undo release step pay irreversible escalate`, after `ok fail cancel`, the person can still pay, and the cancel is then refused. Should a row tell them?
4. **Some workflows of thousands of steps take a minute or so.** README.md says that a refusal costs about what a table at the limit does, and gives 3 s for 1,000 choices. But 24 choices, a group of 1,000 alternatives and then 1,000 parallel steps took about 50 s to refuse. 24 choices and then 999 nested parallel groups took 70 s. The limit doesn't bound memory either, as README.md warns: 40,000 steps in a sequence are within it, and took 66 s and 6.2 GB. None of these looks like a real claim.

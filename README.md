# claimflow

Handling an insurance claim takes calls to several services, and if one fails or the claim is canceled, the others have to be undone. You write the steps and their undo actions as a nested workflow. claimflow compiles it into a flat table that tells your engine what to do on every success, failure and cancel.

## An example

This workflow is in examples/claim.flow:

    # A motor claim. The top level is a sequence.
    step open_claim undo close_claim
    parallel {
      step book_assessor undo cancel_assessor
      alternatives {
        step reserve_car undo release_car
        step issue_voucher undo void_voucher
      }
      step order_parts undo return_parts
    }
    step pay_garage irreversible
    step send_letter irreversible retry

Build the program with `stet build -o tmp/claimflow`, and trace a claim whose parts can't be ordered:

    $ tmp/claimflow trace examples/claim.flow ok reserve_car:ok order_parts:fail release_car:ok ok ok ok
    state  phase           outcome               next       actions
    begin  -               -                     1          start open_claim
    1      forward         open_claim:ok         2          start book_assessor, start reserve_car, start order_parts
    2      forward         reserve_car:ok        6          -
    6      forward         order_parts:fail      22         undo reserve_car with release_car
    22     failing         release_car:ok        31         -
    31     failing         book_assessor:ok      44         undo book_assessor with cancel_assessor
    44     failing         cancel_assessor:ok    50         undo open_claim with close_claim
    50     failing         close_claim:ok        failed     -
    The workflow has ended as failed.

`trace` prints the rows that its outcomes take. A bare answer, such as `ok`, is for the first call that can give it, in the order written. `table FILE` prints all the rows, and `check FILE` only says whether the workflow is accepted. A file named `-` is standard input.

The exit code is 1 if the workflow is malformed or refused, or an outcome doesn't fit. It's 2 for a wrong command line or a failure to read or write.

## Writing a workflow

- Each step has `undo ACTION` or is `irreversible`.
- `sequence` runs its members in order, and `parallel` runs them at once. `alternatives` tries them in order until one completes, and unwinds each that fails before it tries the next.
- When a step *fails for good*, the next alternative takes over. If there's none, the workflow is unwound.
- A workflow is refused if a step that can fail for good may finish after an irreversible one has succeeded. Mark that step `retry`, or move it earlier.

A call that fails is retried while it has tries left. What happens after that depends on the call:

| The call | Its tries, unless you set them | When its last try fails |
|-|-|-|
| A plain step | One | It has failed for good. |
| A step that ends in `retry` | Endless | It's handed to a person, and never fails for good. |
| A step that ends in `escalate` | One | It's handed to a person, and fails for good if they drop it. |
| An undo | Endless | It's handed to a person, and never fails for good. |

To set a call's tries, write `tries N` just after its name. N is from 1 to 99, and includes the first try.

    step order tries 3 undo return tries 2 escalate

In `step order undo return tries 3 retry`, the tries are the undo's, so `order` is retried for ever. A `retry` or `escalate` step that only has tries on its undo gets a warning.

## Reading the table

A row says that in `state`, when `outcome` comes, the engine takes all the `actions` and goes to `next`. An outcome is a call's answer, or `cancel`. A run starts at the row `begin`, and ends as `completed`, `failed` or `canceled`. After that it takes no outcome, not even a cancel.

Each state is in one of five phases:

| Phase | What it means |
|-|-|
| `forward` | The steps are running, though an alternative that failed may be unwinding. |
| `failing` | A step has failed for good with no alternative left, so the workflow is unwinding. |
| `canceling` | A cancel has come, so the workflow is unwinding. |
| `cancel_pending` | A cancel has come while an irreversible step is in flight, so no new call is made. The cancel is refused if such a step succeeds, and goes ahead once none is in flight. |
| `committed` | An irreversible step has succeeded, so the run can only complete, and any cancel is refused. |

Unwinding *gives up* the steps that it covers. One that's in flight isn't interrupted, but is waited for, and undone if it succeeds.

| Action | What the engine does |
|-|-|
| `start NAME`, `undo STEP with NAME`, `retry NAME` | It sends the call to its service, which answers `NAME:ok` or `NAME:fail`. |
| `hand over NAME` | It gives the call to a person, and the call stays in flight. They answer `NAME:done` if they did it by hand, or `NAME:back` to give it fresh tries. For an `escalate` step, `NAME:drop` says that it didn't happen, and won't. |
| `recall NAME` | It asks the person to answer `back`, unless they've already done the step. The step has been given up, or is keeping a cancel pending. |
| `refuse cancel` | It tells whoever canceled that it's too late. |

### An engine's duties

For each claim, an engine keeps only a state's number and which table it's in. The table takes each outcome at its word, so the engine has to:

- **Pass on each answer just once.** A repeated `fail` counts as the next try's, and can start an alternative while that try is in flight. That can pay a claim twice.
- **Report `fail` only for a call that really didn't happen.** A timeout doesn't show that.
- **Finish a claim on the table that it began with.** Editing a workflow changes what its numbers mean, so keep the old table until its last claim has ended.

## The size of a table

A table about triples with each parallel branch, and doubles with each two-way choice in a sequence. Tries and `escalate` add more, most of all in a parallel group: six parallel steps have 12,736 rows, or 864,265 with `tries 3` on every call.

All three commands build the whole table, and refuse one of more than 1,000,000 rows. That's room for 9 parallel steps or 15 choices, and `--max-rows N` changes it.

A workflow of up to a hundred steps is built or refused in about a second or less. But time and memory grow with both rows and steps, so 10,000 steps with `tries 99` take about 20 s and 3.5 GB to refuse. A larger workflow, or a much higher limit, can run out of memory.

## What's proved

These hold for every workflow that's accepted and every list of outcomes, and none rests on a check at run time. Most are stated in src/guarantees.stet and src/tracing.stet. Except under "People", a hand over counts as sending the call, `done` as its success, and `back` or `drop` as a failure.

Unwinding:
- Only a step that has succeeded, and isn't irreversible, is ever sent an undo.
- A step or an undo succeeds at most once, and is only sent again after it fails.
- When a step's undo is sent, each later step of its sequence has never started, has failed or has been undone.
- A run that ends as `failed` or `canceled` has undone every step that succeeded, and has no call in flight.

Going forward:
- A step only starts when each earlier step of its sequence, or an alternative to that one, has succeeded and hasn't been sent an undo.
- An alternative only starts when each one before it has had a step fail for good, and has been unwound.
- A completed run has done one whole path, and has left no other step standing.

Irreversible steps and cancels:
- Apart from its size, a workflow is refused exactly when a step without `retry` follows an irreversible one in a sequence, or is in parallel with one. Alternatives that can never be tried don't count.
- Once an irreversible step has succeeded, nothing is undone, only `retry` steps are in flight, and the only ending is `completed`.
- From a cancel on, no step is sent unless an irreversible one has succeeded. A run has `refuse cancel` exactly when a cancel has come and such a step has succeeded.

People:
- A call with N tries is sent at most N times, and at most N more for each `back`.
- Only an `escalate` step, or a `retry` step or an undo with `tries`, is handed over, and only after all its tries have failed. A call is never with two people, or with a person and its service.
- Only an `escalate` step can be dropped, exactly while a person has it. Its own failures never start an alternative or fail the run, and once dropped, it's never sent, handed over or undone.
- A person whose step has been given up, or keeps a cancel pending, has been recalled just once since they got it. Nothing else is recalled.

Endings and size:
- Every state is an ending or has a call in flight, and has a row for each outcome that can come. From any state, a run ends if its calls go on to succeed.
- A run only ends as `failed` if a step with no later alternative has failed for good, and as `canceled` if a cancel came.
- A table is never cut short or over the limit. A workflow is only refused for its size if claimflow's table for it, which isn't always the smallest possible, would be over the limit.

## What's only tested

The proofs begin at the tree that the parser returns, whose meaning is in src/nesting.stet, and end at the table in memory. These things are only tested:

- The workflow and the outcomes are read correctly, and the rows, warnings and refusals are printed correctly.
- Each command uses the limit that it's given, and the limit doesn't change a table's state numbers.
- Compiling finishes, and a refusal is quick however the steps are nested.
- Each call, and the unwinding after a cancel, comes as early as it can.
- A cancel or a failure gives up just the steps that it should. The proofs of recalls take the table's word for that.
- A step that a failure has given up isn't retried or handed over, and states that differ only in forgotten tries are one state.
- `drop` leads where `back` does for a step that has been given up or keeps a cancel pending.
- A run with both a cancel and a failure has the right ending.
- Each workflow that's refused for a late failure really has a run with one.

src/comparison.tests compares the printed rows with an independent interpreter. It follows every path of all workflows of two steps with up to 2 tries, all of three steps without `tries`, and random ones of up to six steps. It follows random paths in workflows of up to 40.

To run it all, use `stet prove --thorough` and `stet test --thorough --scripts`. NOTES.md has the finer rules.

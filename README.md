# claimflow

Compiles a nested workflow, whose steps have undo actions, into a flat transition table. The table says what to do on each success, failure and cancel, in every state. It can also trace a list of outcomes through that table.

    stet build -o tmp/claimflow
    tmp/claimflow check examples/claim.flow    # only says whether it's accepted
    tmp/claimflow table examples/claim.flow
    tmp/claimflow trace examples/claim.flow ok ok fail cancel

A file named `-` is standard input. The exit code is 1 if the workflow is malformed or refused, or an outcome doesn't fit, and 2 for a wrong command line or a failure to read or write.

## Writing a workflow

    # A motor claim. The top level is a sequence.
    step open_claim undo close_claim
    parallel {
      step book_assessor undo cancel_assessor
      alternatives {
        step reserve_car undo release_car
        step issue_voucher undo void_voucher
      }
      step order_parts undo return_parts
    }
    step pay_garage irreversible
    step send_letter irreversible retry

- Each step has `undo ACTION` or is `irreversible`. It can fail for good, unless it ends in `retry`, which starts it again until it succeeds. An undo that fails is always sent again.
- `sequence { … }` runs its members in order, and `parallel { … }` runs them at once. `alternatives { … }` tries them in order until one completes, and unwinds each that fails before it tries the next.
- A workflow is refused if a step that can fail for good may finish after an irreversible one has succeeded. Mark that step `retry`, or move it earlier.
- A cancel unwinds the workflow, and waits for any steps in flight. After an irreversible step has succeeded, a cancel is refused. While one is in flight, the cancel is pending and nothing starts until that step answers.

## Reading the table

A row says that in `state`, when `outcome` comes, you make all the calls in `actions` and go to `next`. An outcome is `NAME:ok` or `NAME:fail` for a step or an undo action, or `cancel`. A run ends as `completed`, `failed` or `canceled`.

A trace prints the rows that its outcomes take. There, a bare `ok` or `fail` is for the call in flight whose step is written first.

    $ tmp/claimflow trace examples/claim.flow ok reserve_car:ok order_parts:fail release_car:ok ok ok ok
    state  phase           outcome               next       actions
    begin  -               -                     1          start open_claim
    1      forward         open_claim:ok         2          start book_assessor, start reserve_car, start order_parts
    2      forward         reserve_car:ok        6          -
    6      forward         order_parts:fail      22         undo reserve_car with release_car
    22     failing         release_car:ok        31         -
    31     failing         book_assessor:ok      44         undo book_assessor with cancel_assessor
    44     failing         cancel_assessor:ok    50         undo open_claim with close_claim
    50     failing         close_claim:ok        failed     -
    The workflow has ended as failed.

A flat table has to remember what to undo, so it about triples with each branch of a parallel group, and doubles with each two-way choice in a sequence. Six parallel steps make 13,000 rows. Twelve make 18 million, in about 11 s and 2 GB, and a few more won't fit in memory. `trace` builds the whole table too.

## What's proved, checked and tested

**Proved,** for every table and every list of outcomes:
- A step that hasn't succeeded is never sent an undo.
- A step is sent at most one undo for each success, and another only after an undo has failed.
- A run that ends as `failed` or `canceled` has undone every step that succeeded, and has no call in flight.
- When a step's undo is sent, each step after it in a sequence has never started, has failed or has been undone.
- Every state has a row for each answer to a call in flight, and for a cancel while there's such a call.
- A workflow is refused exactly when a step without `retry` comes after an irreversible one in a sequence, or is in parallel with one. Alternatives that can never be tried don't count.

**Checked in every state, each time a table is built:** no irreversible step is given up or undone, and each state has a call in flight or is an ending.

**Only tested:** reading the workflow, working out from its nesting which steps are in sequence, in parallel or never tried, the forward order, the choice of alternative, what a cancel does, and the printed text. The tests compare the printed table with an independent interpreter along every path, for all workflows of three steps and random ones of up to six. They also check that those workflows are refused exactly when some run has a step that can fail for good finish after an irreversible one.

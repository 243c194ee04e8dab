# claimflow

Compiles a nested workflow, whose steps have undo actions, into a flat transition table. The table says what to do on each success, failure and cancel, in every state. It can also trace a list of outcomes through that table.

    stet build -o tmp/claimflow
    tmp/claimflow check examples/claim.flow    # only says whether it's accepted
    tmp/claimflow table examples/claim.flow
    tmp/claimflow trace examples/claim.flow ok ok fail cancel

A file named `-` is standard input. The exit code is 1 if the workflow is malformed or refused, or an outcome doesn't fit, and 2 for a wrong command line or a failure to read or write. It's 141 if the reader of a pipe stops early, as `head` does.

## Writing a workflow

    # A motor claim. The top level is a sequence.
    step open_claim undo close_claim
    parallel {
      step book_assessor undo cancel_assessor
      alternatives {
        step reserve_car undo release_car
        step issue_voucher undo void_voucher
      }
      step order_parts undo return_parts
    }
    step pay_garage irreversible
    step send_letter irreversible retry

- Each step has `undo ACTION` or is `irreversible`. It can fail for good, unless it ends in `retry`, which starts it again until it succeeds. An undo that fails is sent again too. `tries` changes how often, and `escalate` asks a person before the step fails for good, as below.
- `sequence { … }` runs its members in order, and `parallel { … }` runs them at once. `alternatives { … }` tries them in order until one completes, and unwinds each that fails before it tries the next.
- A workflow is refused if a step that can fail for good may finish after an irreversible one has succeeded. Mark that step `retry`, or move it earlier.
- A cancel unwinds the workflow, and waits for any steps in flight. After an irreversible step has succeeded, a cancel is refused. While one is in flight, the cancel is pending and nothing starts until that step answers.

## Limiting a call's tries

`tries N` may follow a step's name, an undo action's name, or both. N is from 1 to 99, and includes the first try.

    step order tries 3 undo return tries 2
    step letter tries 3 irreversible retry

In `step order undo return tries 3 retry`, the tries are the undo's, so `order` is retried for ever. To limit the step, write `tries` just after its own name. All three commands warn on standard error about each `retry` or `escalate` step that only has `tries` written on its undo:

    claim.flow:2: warning: the tries are for return, and not for order

While a call has tries left, a failure gives `retry NAME`. When its last try fails:
- A step without `retry` or `escalate` has failed for good. So `tries` doesn't save a workflow from being refused.
- A `retry` step or an undo is handed to a person, by the action `hand over NAME`. It never fails for good.
- An `escalate` step is handed over too, and only fails for good if the person drops it.

A call that a person has is still in flight, so whatever waited for it goes on waiting, and other branches carry on. The person answers `NAME:done` if they did it by hand, which is its success. Or they answer `NAME:back`, which is a failure after which it has N fresh tries.

- A step that has been given up, after a cancel or a failure elsewhere, is neither retried nor handed over. If a person already has it, it's waited for, and undone if they did it. An undo is never given up.
- An irreversible step that a person has keeps a cancel pending, and no step is retried or handed over meanwhile. If the cancel is then refused, a step that was held back keeps its count, and gets `start NAME`, or `hand over NAME` if its tries have run out.

## Letting a person drop a step

A step may end in `escalate` in place of `retry`, but not in both. Without `tries`, it has one try. `escalate` and `drop` can still be names, except that an undo named `escalate` is a mistake, since its real name has probably been left out.

    alternatives {
      step book_garage tries 3 undo cancel_garage escalate
      step book_other undo cancel_other
    }
    step transfer irreversible escalate

It's retried and handed over just as a `retry` step with `tries` is. While a person has it, they have a third answer, `NAME:drop`, which means that the step didn't happen, and won't. It has then failed for good, so the next alternative takes over, or the workflow is unwound and ends as `failed`.

- If the step has already been given up, or is keeping a cancel pending, `drop` leads where `back` does.
- A `retry` step has no `drop`, and nor does any undo action, even that of an `escalate` step.
- Since it can fail for good, an `escalate` step that may finish after an irreversible one gets the workflow refused. Only `retry` will do there.

## Recalling a step from a person

When a step that a person has is no longer wanted, the row says `recall NAME`. That asks them to answer `back`, unless they've already done the step.

- A step is recalled in the row that gives it up, whether for a cancel or a failure elsewhere.
- An irreversible step is recalled in the row in which a cancel becomes pending. Other steps are only recalled if that cancel goes ahead.
- Nothing else is recalled, and an undo never is. A second cancel recalls nothing more.
- The person still has the step, with the same answers. If the cancel is then refused, the recall isn't taken back, and `back` retries the step.

Recalls come first among a row's actions, in the order that their steps are written. They add no rows to a table. `recall` can still be a name.

## Reading the table

A row says that in `state`, when `outcome` comes, you make all the calls in `actions` and go to `next`. An outcome is `NAME:ok` or `NAME:fail` for a step or an undo action, `NAME:done` or `NAME:back` while a person has it, `NAME:drop` while a person has an `escalate` step, or `cancel`. A run ends as `completed`, `failed` or `canceled`, and then takes no outcome, not even a cancel.

The state counts the tries, so for each claim an engine keeps only a state's number and which table it's in. **A claim has to finish on the table that it began with.** Editing a workflow changes what its numbers mean, so in the new table the same number could undo a step that never happened, and leave one that did. Keep the old table until its last claim has ended.

A trace prints the rows that its outcomes take. There, a bare `ok` or `fail` is for the first call in flight that no person has, and a bare `done` or `back` is for the first that a person has, in the order that their steps are written. A bare `drop` is for the first `escalate` step that a person has. The last line marks a person's calls, as in `The workflow is waiting for return (with a person), book.`

    $ tmp/claimflow trace examples/claim.flow ok reserve_car:ok order_parts:fail release_car:ok ok ok ok
    state  phase           outcome               next       actions
    begin  -               -                     1          start open_claim
    1      forward         open_claim:ok         2          start book_assessor, start reserve_car, start order_parts
    2      forward         reserve_car:ok        6          -
    6      forward         order_parts:fail      22         undo reserve_car with release_car
    22     failing         release_car:ok        31         -
    31     failing         book_assessor:ok      44         undo book_assessor with cancel_assessor
    44     failing         cancel_assessor:ok    50         undo open_claim with close_claim
    50     failing         close_claim:ok        failed     -
    The workflow has ended as failed.

## The size of a table

A flat table has to remember what to undo, so it about triples with each branch of a parallel group, and doubles with each two-way choice in a sequence. It may have at most 1,000,000 rows, which is room for 9 parallel steps or 15 choices. Rows are the lines that `table` prints under its heading, including `begin`.

Each failed try leads to a state of its own, and so does being with a person. In a sequence those add up: `tries N` adds about 3N rows on a step, and 6N on an undo, which can be unwound for a failure or a cancel. In a parallel group they multiply, and tries on undos cost the most. With `tries 3` on every call, the table grows about sevenfold with each branch.

| Workflow | Rows without `tries` | With `tries 3` on steps | On steps and undos |
|-|-|-|-|
| examples/claim.flow | 467 | 1,155 | 4,815 |
| 19 steps in a sequence | 226 | 340 | 673 |
| 6 parallel steps | 12,736 | 53,248 | 864,265 |
| 7 parallel steps | 44,300 | 231,692 | 6,108,251 |

`escalate` adds 8 rows to a step in a sequence. With it on every step, 7 parallel steps have 423,968 rows, and 8 are over the limit.

All three commands build the whole table, so `check` takes as long as `trace`. If it would be over the limit, they print nothing on standard output, and exit with 1, however few rows a trace would take:

    big.flow: refused: the table would have more than 1000000 rows (see --max-rows)

`--max-rows N` raises or lowers the limit, where N is a whole number of at least 1:

    tmp/claimflow trace --max-rows 9000000 big.flow ok

Time and memory grow with both the rows and the steps. A refusal costs no more than about what a table at the limit does, however large the whole table would be. These are rough figures for `check`. Printing adds about 0.2 s for each million rows.

| Workflow | Limit | Rows | Time | Memory |
|-|-|-|-|-|
| 15 choices | default | 688,105 | 0.2 s | 110 MB |
| 24 choices | default | refused | 0.2 s | 110 MB |
| 100 choices | default | refused | 0.4 s | 170 MB |
| 1,000 choices | default | refused | 2 s | 770 MB |
| 24 choices, 1,000 alternatives, then 1,000 parallel steps | default | refused | 2 s | 770 MB |
| 24 choices, then 999 nested parallel groups | default | refused | 1 s | 550 MB |
| 100 parallel steps | default | refused | under 0.1 s | 2 MB |
| 10,000 steps in a sequence | default | 119,998 | 2 s | 420 MB |
| 20,000 steps in a sequence | default | 239,998 | 10 s | 1.6 GB |
| 1,000 steps in a sequence, all calls with `tries 99` | default | 899,701 | 2 s | 460 MB |
| 10,000 such steps | default | refused | 20 s | 3.5 GB |
| 12 parallel steps | raised | 18 million | 3 s | 2.1 GB |
| 20 choices | raised | 22 million | 9 s | 3.5 GB |

So a workflow of many thousands of steps, or a limit raised very high, can still need more memory than there is. Then no rows are printed, and the command exits with 102 unless the system kills it first.

## What's proved and what's tested

**Proved,** for every workflow that's accepted and every list of outcomes. Most of these are stated in src/guarantees.stet and src/tracing.stet.

A step *fails for good* when its last try fails. But an `escalate` step only does so by being dropped, and a `retry` step never does. Except under "Tries", "Drops" and "Recalls", handing a call to a person counts as starting or sending it, `done` as its success, and `back` or `drop` as a failure.

Unwinding:
- A step that hasn't succeeded is never sent an undo, and nor is an irreversible one.
- A step succeeds at most once, and so does its undo. Neither is sent again unless it has failed.
- A step without `retry` or `escalate` is started no more often than its tries allow.
- A run that ends as `failed` or `canceled` has undone every step that succeeded, and has no call in flight.
- When a step's undo is sent, each step after it in a sequence has never started, has failed or has been undone.

Going forward:
- A step only starts when each step before it in a sequence, or an alternative to that one, has succeeded and hasn't been sent an undo. Once it has started, those earlier steps are never in flight again.
- An alternative only starts when each one before it has had a step fail for good, and has been unwound.
- A run that ends as `completed` has done one whole path: every member of a sequence or a parallel group, and just one member of a group of alternatives. No step on that path was sent an undo. Every other step has never started, has failed or has been undone.

Tries:
- A call with `tries N` is sent to its service at most N times, and at most N more for each time that a person has handed it back.
- The only calls that are handed over are `escalate` steps, `retry` steps with `tries`, and undos with `tries`. Each time, all N tries have failed first.
- A call isn't sent to its service while a person has it, and is never with two people at once.

Drops:
- A step can be dropped exactly when it's marked `escalate` and a person has it. An undo never can.
- An `escalate` step's own failures never start a later alternative, or end the run as `failed`. For that, it has to be dropped, or another step has to fail for good.
- A step that has been dropped is never sent, handed over, waited for or undone after that.

Recalls:
- A person who has a step that has been given up, or that keeps a cancel pending, has been recalled since they got it.
- After a cancel that hasn't been refused, each person who has an irreversible step has been recalled.
- Only those steps are recalled, so an undo never is. A step is recalled while a person has it, and at most once for each hand over.

Irreversible steps:
- Apart from its size, a workflow is refused exactly when a step without `retry` comes after an irreversible one in a sequence, or is in parallel with one. Alternatives that can never be tried don't count.
- Once an irreversible step has succeeded, no undo is sent or in flight, only `retry` steps are in flight, and the only ending is `completed`.

Cancels:
- From a cancel on, no step is started, retried or handed over unless an irreversible step has succeeded. So a cancel is only too late if that step had been started before it came.
- A run has a row with `refuse cancel` exactly when a cancel has come and an irreversible step has succeeded.

Endings:
- Every state is an ending or has a call in flight. It has a row for each answer to such a call, and for a cancel while there is one.
- A run of n steps has at most 2n successes, counting undos. From any state, it ends if its calls go on to succeed, in whatever order.
- A run only ends as `failed` if a step with no alternative after it has failed for good, and as `canceled` if a cancel came. After a cancel, it only ends as `completed` if an irreversible step has succeeded.

Size (stated in src/transitions.stet and src/main.stet):
- A table is never cut short, and has no more rows than the limit.
- A workflow is only refused for its size if the table that claimflow would build has more rows than the limit. That isn't always the smallest table that would do. After an irreversible step, the rows repeat for each mix of alternatives that ran, and the repeats count.
- `check`, `table` and `trace` only print their answer after building a table.

**Where the proofs stop.** They begin at the tree that the parser returns, whose meaning is given in src/nesting.stet, and end at the table in memory. So "in a sequence", "in parallel" and "alternative" mean what the nesting says, and flattening it is proved. Working out a row is proved never to panic. It isn't proved that flattening and building the table finish, and a table within the limit may not fit in memory. None of these rules rests on a check at run time.

The rules also take each outcome at its word. Your engine has to keep each claim on the table that it began with, pass on each answer just once, and only report `fail` for a call that really didn't happen, which a timeout doesn't show.

**Only tested:**
- Reading the workflow, including the limit on nesting and an `escalate` step's default of one try.
- The printed table and trace, how `trace` reads its outcomes, the warnings, and which steps a refusal names.
- That all three commands use the limit that they're given, so that `check` accepts just what `table` prints, and that each row is printed as one line.
- That the limit doesn't change a table's state numbers, and that a refusal is quick, however the steps are nested. With 10,000 steps or more, one can still take tens of seconds.
- That a row says `hand over`, `done`, `back` and `drop` for just the calls that the proofs count as a person's, and `recall` for just the steps that they count as recalled, first and in order.
- That a cancel or a failure gives up a person's undoable step as soon as it should. The proofs of recalls take the table's word for which steps have been given up.
- That a step isn't retried or handed over once a failure elsewhere has given it up, and that states which differ only in forgotten counts are one state.
- That `drop` leads where `back` does if the step has been given up or is keeping a cancel pending.
- That a call is made as early as it can be, so that parallel branches really do overlap, and a retry or a hand over comes in the row of its failure.
- How soon a cancel that isn't refused begins to unwind, and whether a run with both a cancel and a failure ends as `failed` or `canceled`.
- That a failure gives up no more than it has to, so that an alternative isn't abandoned while one inside it could still take over.
- That each refused workflow really has a run in which a step can fail for good after an irreversible one.

The tests compare each printed row's phase, outcome and actions, and whether the workflow is refused, with an independent interpreter. They follow every path of these workflows:
- Without `tries` or `escalate`: all of three steps, and random ones of up to six.
- With `tries`: all of two steps with up to 2 tries, and random ones of up to four steps with up to 3 tries.
- With `escalate`: all of three steps without `tries`, and random ones of up to four. Also all of two steps in which each `escalate` step has 1 or 2 tries, and its undo has no limit.

Each of those tables is also built with a limit of just its printed rows, and refused with one fewer. In each, a person whose `done` is undone at once, or gets a cancel refused, has to have been recalled. Random workflows of up to 40 steps, with and without tries and `escalate`, are compared along random paths.

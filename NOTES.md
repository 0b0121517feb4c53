# Notes

## Open questions about the spec
None.

## Rules that must always hold
1. A rejected screw stays rejected until it has been loosened, by a negative angle, and then
   tightened again. Nothing else clears a rejection.
2. A screw never shows as passed unless its latest tightening passed and it wasn't loosened since.
3. A screw's verdict depends only on its own rundowns, and not on the order they arrived in.
4. What a report says depends only on the store, and never on when it's asked. For `history`,
   `rejected` and `export`, it depends only on the store's rundowns, and not on plans or releases.
5. A batch is kept whole or not at all. Every row of one that was acknowledged is there after any
   crash, once, however often it was sent, and nothing is kept of one that was refused. No row of a
   batch or a plan can be hidden inside another.
6. Angles are kept exactly, in hundredths of a degree, and adding up a screw's never overflows.
7. No rundown is added whose time is more than ten minutes ahead of the station's clock.
8. No command changes a damaged store, or takes a verdict from it.
9. A unit is released only if every planned screw has passed within its limits, and none of its
   screws is rejected or loose. `--without` waives only `missing`, and only for the units that its
   run releases. So a skipped screw that has no rundowns never holds or recalls its unit, and one that
   has some is judged as usual, the plan's limits included.
10. A release that was printed survives any crash, and its unit shows as `recall` exactly while it
    has a fault under its kept plan and what that release skipped.
11. No unit is released ahead of a rejection for it whose `ingest` was already waiting, a second or
    more before the `release` began.

## Other rules that a user would notice
### Rundowns and verdicts
- Two rundowns are the same if their screw, time, result, torque and angle all are. Two that differ
  in any of those are both kept.
- Torques and angles are never rounded: too many decimals refuse the batch. Times are kept to the
  microsecond, and are printed in UTC. A leap second counts as the second after it.
- A loosening whose angle is zero or positive is kept in the history, but doesn't affect the verdict.
  A tightening with a negative angle isn't a loosening.
- A screw is `loose` if it has never been tightened, or was loosened at the very instant that it
  passed.

### Names
- Names are compared exactly, so those that only look alike are different screws, and a rejection
  under one doesn't show under the other. That covers ü written as one character or two, a no-break
  space inside a name, and a Cyrillic А.
- A name is also refused if it's empty, or has a control or invisible character, such as a zero-width
  space or joiner.
- A name that's now refused, but is already in a store as a screw or in a kept plan, is still reported.
  Its batch is refused if it's sent again. A stored `VIN7 /hinge` isn't one of VIN7's screws: `units`
  lists its unit with the space, and `release` refuses that name.
- A screw called `VIN7/` is one of VIN7's, which no plan can name.

### Batches and plans
- The columns may come in any order, and other columns are ignored. Those may share a name, but naming
  one that's used twice refuses the file.
- A line break in a cell is an LF or a CR, even by itself.
- A row from the future refuses its batch even if the store already holds that rundown.
- A batch doesn't say that it's complete. A file that's cut short, or still growing, is refused if it
  ends inside a line. Otherwise it's acknowledged without its later rows, which the next `ingest` adds
  if they've come.
- `ingest` prints a control character in a file's name, or a byte that isn't UTF-8, as U+FFFD. So a
  script can't delete such a file by the name in its acknowledgment.
- A plan's limit may be negative, but not empty. A minimum may equal its maximum.

### Reports
- `history` lists rundowns by time. A tie goes by result (pass, reject, loosen), then by angle, and
  then by torque, with none first.
- `export` lists rundowns by time, then by screw, and then as `history` does. It and `rejected` order
  names by their bytes.
- In an export, a name that a spreadsheet would run as a formula gets a ' before it, or after a `;`
  inside it. So ingesting an export would file such a name's rundowns under another screw.

### Releases
- A later pass within the limits doesn't clear one outside them, unless a loosening lies between. The
  torque of a rejection or a loosening is never compared with the limits.
- A unit with no rundowns is held, with every planned screw missing that wasn't skipped. One that's
  named twice in a run is answered twice.
- Nothing is kept of a unit's being held. So one that's held under a new plan, or another `--without`,
  still shows as `released` if it has no fault under those that it was released with.
- `--without` is checked after the plan and before the store. If several of its positions aren't in
  the plan, the message names the first.

### The store
- Saving a batch or a release and printing its line are two steps. A crash between them, or a store
  that can't be written, ends the run and may leave that one kept, whole, without its line. The next
  `ingest` acknowledges such a batch, and doesn't store it again.
- Only `ingest` makes a store, and it says so on standard error, even if the inbox is empty. For any
  other command a missing store is an error, and a damaged one is an error for them all.
- A folder with no tally and no log isn't a store yet, so `ingest` starts one there. It does the same
  with what a crash may leave of a new store: a tally of 0, alone or with one empty file of a log.
  With both files empty, reports find an empty store, but `release` finds none until an `ingest`.
- Either file of a log, even an empty one, is damage if there's no tally. So is a log that has lost
  either file or both, and `echo 0 > store/tally` doesn't make up for one lost file. The tally counts
  every release, even a unit's second under the same plan.
- The store's files are made readable only by the user who first runs `ingest`, and then keep any
  owner, group and mode that they're given. `ingest` and `release` fail to write if their user isn't
  root or in that group.

### Waiting
- A command waits while an `ingest` or a `release` is using the store, and those wait for their output
  to be read. So a script that asks about the store as it reads a long run's lines can hang.
- `release` begins to wait once it has read its plan. A waiting command that's only suspended, as by
  Ctrl-Z, holds up those behind it. After ten seconds, a command says on standard error that it's
  waiting.

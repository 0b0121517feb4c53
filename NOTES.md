# Notes

## Open questions about the spec
None.

## Rules that must always hold
1. A rejected screw stays rejected until it has been loosened, by a negative angle, and then
   tightened again. Nothing else clears a rejection.
2. A screw never shows as passed unless its latest tightening passed and it wasn't loosened since.
3. A screw's verdict depends only on its own rundowns, and not on the order they arrived in.
4. What a report says depends only on the store, and never on when it's asked. For `history`,
   `rejected` and `export`, it depends only on the store's rundowns, and not on plans or releases.
5. A batch is kept whole or not at all. Every row of one that was acknowledged is there after any
   crash, once, however often it was sent, and nothing is kept of one that was refused. No row of a
   batch or a plan can be hidden inside another.
6. Angles are kept exactly, in hundredths of a degree, and adding up a screw's never overflows.
7. No rundown is added whose time is more than ten minutes ahead of the station's clock.
8. No command changes a damaged store, or takes a verdict from it.
9. A unit is released only if every planned screw has passed within its limits, and none of its
   screws is rejected or loose. `--without` waives only `missing`, and only for the units that its
   run releases. So a skipped screw that has no rundowns never holds or recalls its unit, and one that
   has some is judged as usual, the plan's limits included.
10. A release that was printed survives any crash, and its unit shows as `recall` exactly while it
    has a fault under its kept plan and what that release skipped.
11. No unit is released ahead of a rejection for it whose `ingest` was already waiting, a second or
    more before the `release` began.

## Other rules that a user would notice
- Saving a batch and acknowledging it are two steps. A crash between them leaves that one batch held,
  whole, without its line printed. The next `ingest` acknowledges it, and doesn't store it again.
- Two rundowns are the same if their screw, time, result, torque and angle all are. Two that differ
  in any of those are both kept.
- "Between" is strict, so a loosening at the same instant as the rejection or the re-tightening
  clears nothing.
- A loosening whose angle is zero or positive is kept in the history, but doesn't affect the verdict.
  A tightening with a negative angle isn't a loosening.
- A screw that passed and was then loosened, even at the same instant, is `loose`, and so is one that
  has never been tightened. It isn't listed as rejected.
- Screws' names are compared exactly. One is refused if it's empty, has any kind of space at either
  end or beside a `/`, or has a control or invisible character, such as a zero-width space or joiner.
  Such a name that's already in a store, as a screw or in a kept plan, is still reported. But its batch
  is refused if it's sent again.
- Names that only look alike are different screws, so a rejection under one doesn't show under the
  other. That covers ü written as one character or two, a no-break space inside a name, and a
  Cyrillic А.
- Torques and angles are never rounded: too many decimals refuse the batch. Times are kept to the
  microsecond, and are printed in UTC. A leap second counts as the second after it.
- A row from the future refuses its batch even if the store already holds that rundown.
- `history` lists rundowns by time. A tie goes by result (pass, reject, loosen), then by angle, and
  then by torque, with none first. Its total has every angle, even of a loosening that doesn't count.
- A shift is whatever start and end `export` is given.
- `export` lists rundowns by time, then by screw, and then as `history` does. It and `rejected` order
  names by their bytes.
- A batch's columns may come in any order, and other columns are ignored. Those may share a name,
  but naming one of the five twice refuses the batch.
- A line break in a cell is an LF or a CR, even by itself.
- `ingest` takes batches in order of name. It ignores names that begin with a dot or don't end in
  .csv, so the controller can write under such a name and then rename the file.
- `ingest` prints a control character in a file's name, or a byte that isn't UTF-8, as U+FFFD. So a
  script can't delete such a file by the name in its acknowledgment.
- A batch doesn't say that it's complete. A file that's cut short, or still growing, is refused if it
  ends inside a line. Otherwise it's acknowledged without its later rows, which the next `ingest` adds
  if they've come. The controller has to rename a file into place to avoid that.
- If the store can't be written, `ingest` stops. As after a crash, the batch that was under way
  may have been kept whole without being acknowledged.
- A command waits while an `ingest` or a `release` is using the store, and those wait for their output
  to be read. So a script that asks about the store as it reads a long run's lines can hang.
- Every kind of command keeps its place among those that wait, so later ingests can't keep a report
  out either. `release` takes its place once it has read its plan. A waiting command that's only
  suspended, as by Ctrl-Z, holds up those behind it. After ten seconds, a command says on standard
  error that it's waiting.
- Only `ingest` makes a store. Asking about one that's missing or damaged is an error, and so is
  a `release` there, or an `ingest` into a damaged one.
- A store is damaged if it has fewer rundowns or releases than when it last printed `acknowledged` or
  `released`, or has lost its file `tally`, which gives those numbers, or a file of its log. Every
  release counts, even a unit's second under the same plan. Either file of a log, even an empty one,
  is damage if there's no tally. `echo 0 > store/tally` doesn't make up for one lost file of a log.
- A folder with no tally and no log isn't a store yet, so `ingest` starts one there. It does the same
  with what a crash may leave of a new store: a tally of 0, alone or with one empty file of a log.
  With both files empty, reports find an empty store, but `release` finds none until an `ingest`.
- `ingest` says on standard error when it makes a store, even if the inbox is empty.
- The store's files are made readable only by the user who first runs `ingest`, and then keep any
  owner, group and mode that they're given. `ingest` and `release` fail to write if their user isn't
  root or in that group.
- In an export, a name that a spreadsheet would run as a formula gets a ' before it, or after a `;`
  inside it. So ingesting an export would file such a name's rundowns under another screw.
- A plan's columns, positions and limits follow a batch's rules on columns, screws' names and torques.
  So a limit may be negative, but not empty. A minimum may equal its maximum.
- A pass outside its limits stays a fault until its screw has been loosened, by a negative angle, and
  then tightened again. A later pass within the limits doesn't clear it. The torque of a rejection or
  a loosening is never compared with the limits, and nor is that of a screw that isn't in the plan.
- A screw called `VIN7/` is one of VIN7's, which no plan can name. One that an earlier build kept as
  `VIN7 /hinge` isn't: `units` lists its unit with the space, and `release` refuses that name.
- A unit with no rundowns is held, with every planned screw missing that wasn't skipped. One that's
  named twice in a run is answered twice.
- Nothing is kept of a unit's being held. So one that's held under a new plan, or another `--without`,
  still shows as `released` if it has no fault under those that it was released with.
- A screw at a skipped position that was fitted and taken out again is `loose`.
- `--without` is checked after the plan and before the store. If several of its positions aren't in
  the plan, the message names the first.
- Saving a release and printing it are two steps. A crash between them, or a store that can't be
  written, ends the run and may leave that one release kept without its line. Earlier ones stand.

# Reviews

## 2027-01-07, of 98f17fc
One bug was found. It gives no wrong verdict, and nothing was found wrong with `--without`.

### Bug: `echo 0 > store/tally` doesn't accept a larger log that has lost its end
    mkdir inbox
    { echo screw,time,result,torque,angle
      seq -f 'V%g/a,2025-03-04T06:00:00Z,pass,12,90' 150000; } > inbox/1.csv
    rundown ingest store inbox
    truncate -s -100 store/rundowns.1    # the last 100 of 9 million bytes
    echo 0 > store/tally
    rundown history store V1/a
    rundown ingest store inbox

- **The right answer:** the store opens with what's left, and `ingest` puts back what was lost.
  README.md says "If you have no good copy, `echo 0 > store/tally` accepts a log that has lost its
  end", and two earlier tickets ask that this still works. It does for a store of 50,000 such rows.
- **What it did:** both commands, and `rejected` and `units`, print `rundown: the journal is damaged`
  and exit with 2. No other way is given to get at the rundowns that are still in the file, and their
  batches may have been deleted, as README.md allows.
- **Other stores:** one of 400 batches of 500 rows was accepted with 70% of its log left, but not with
  68% or less. One of just 30,000 rundowns, whose `ingest` had once been killed and run again, was
  accepted with 70% left, but not with 50%.

### For the owner to decide
Each was seen on the built program. Gaps that you accepted in an earlier ticket aren't repeated.
1. **An unfinished copy over an older copy isn't noticed.** `V1/a` passed, the store was copied, and a
   rejection was then acknowledged. A second copy to the same folder was cut off in `rundowns.0`, so
   the old `tally` stayed. That copy says `V1/a: passed`, and releases V1. It's no worse than the older
   copy, but README.md says that an unfinished copy gives no verdicts. Copying to a new folder is safe.
2. **A space beside the `/` hides a bad screw from its unit.** With a good pass for `V1/a`, and a later
   rejection for `V1 /a`, V1 is released. So is a unit with a later pass at 99 Nm for `V2/ a`, whose
   limits are 11 to 13. A space at either end of a whole name is refused, but these are acknowledged.
3. **A mistaken `--without` can't be taken back.** After `release … V3 --without tow`, a run without the
   option says `V3: held` and `V3/tow: missing`, but `units` goes on saying `V3: released`. The ticket
   asks for that. But no command withdraws a release or shows what it skipped.
4. **A screw at a skipped position can still hold its unit.** A tow bar that was fitted and taken off
   is `loose`, and one that passed at 5 Nm is a `torque` fault. This is NOTES.md's open question.
5. **One release shuts out the build from before `--without`.** That build then refuses the store, with
   exit code 2. It does the store no harm.

### What was tried, and was right
- The 24 given cases, and 10,000 random steps against a separate model, with ties, skipped positions,
  recalls, checkpoints, and stores begun by the build from before `--without`.
- `--without` in each place and form, with positions such as `--help`, `--` and `a,b`. Some 22,000
  characters in names, odd numbers and times, byte-order marks, quotes and a repeated header.
- 140 runs of `ingest` and `release` under a random kill or limit on file size. Commands that overlap,
  a store that's moved or replaced in use, links, odd file names, full or closed output, a plan from a
  pipe, `units` piped into `release`, and an export ingested again.
- Six million rundowns in one batch (7 s), releasing their 60,000 units (29 s, 2 GB), a screw with a
  million rundowns, 30,000 batches, and 20,000 skipped positions.
- Not tried: a real power loss, a full disk under the store, or a second user.

### What's called proved
Two slips in a scratch copy left all 187 claims proved. The committed code has neither.
- `Journal.commit` and `Journal.release` set `@tallied` to the new counts. Then `acknowledged` and
  `released` are printed while the file `tally` still says 0.
- `main` passes only the first 100 units to `release.run`.

## 2027-01-07, of f73ff56
A second review of the same code, which looked where the first didn't. It found two more bugs, and
neither loses data. The first review's bug is still open.

### Bug 1: reports that overlap keep `ingest` out for as long as they go on
    mkdir inbox late
    { echo screw,time,result,torque,angle
      seq -f 'V%.0f/a,2025-03-04T06:00:00Z,pass,12,90' 1000000; } > inbox/1.csv
    rundown ingest store inbox
    { echo screw,time,result,torque,angle
      echo V1/a,2025-03-04T07:00:00Z,reject,8,40; } > late/2.csv
    for loop in 1 2 3 4; do
      for n in $(seq 200); do rundown history store V1/a; done > asked.$loop &
    done
    sleep 2; time rundown ingest store late

- **The right answer:** `ingest` waits for the reports that are under way, about a second, and then has
  its turn. README.md says "commands which overlap take turns". Alone, this `ingest` takes 1.2 s.
- **What it did:** it took 2 min 35 s, and only got in as the loops ended. All 800 reports said
  `V1/a: passed`, though nearly all began after the `ingest` that had its rejection. Its one message
  says to "end the run that has" the lock, but no one run does.
- **Lighter use,** with loops of `rejected` on a million rundowns: two held it up for 35 s, and three
  for 135 s. Six that each paused a second between runs held it up for 25 s, but three such didn't.
- **A later `release` can also get in first.** `flock -s store sleep 5` stood in for a slow report.
  An `ingest` with a rejection for V1 began to wait, and a `release` of V1 began 4.7 s after it. In
  five tries out of five, `V1: released` was printed, and then the rejection was acknowledged.

### Bug 2 (minor): a store's path can't end in `/.`
    rundown rejected store/.

- **The right answer:** the same as for `store`, since it's the same folder. `store/./`, `.`, `..` and
  an inbox called `inbox/.` all work.
- **What it did:** it exits with 2, and says `"(an invalid path, such as one with a name that's empty,
  . or .., or contains a slash)": the path or the operation is invalid`. So do `ingest` and `release`.

### For the owner to decide
Each was seen on the built program.
1. **A batch that's replaced during `ingest` is acknowledged by the same name.** A new `0600.csv`, with a
   rejection, was renamed into place just after the old one was read. `acknowledged 0600.csv` was
   printed, and deleting that file, as README.md allows, lost the rejection. Nothing tells the
   controller never to use a name twice.
2. **Two stray quotes in an ignored column hide the rows between them.** With a `note` of `"long bit`
   in one row and `socket 1/2"` two rows on, the batch is acknowledged as `1 new`. The rejection between
   them isn't kept, and its screw is `passed`. That's valid CSV, and one stray quote is refused.
3. **Batches in a folder inside the inbox are passed over,** with no message and exit code 0.
4. **A batch that's deleted while `ingest` waits for its turn is `refused`,** with exit code 1. So a
   script that deletes what one run acknowledged can raise a false alarm in the next.
5. **A file that's too large for memory holds up the batches after it.** With 4 GB allowed, a sparse
   `0.csv` of 100 GB ended `ingest` with `stopped: Memory` and exit code 102, where README.md gives 2.

### What was tried, and was right
- 2,493 runs with a fault injected by strace: an I/O error at each call that opens, reads or writes a
  file, and also a full disk or a kill at each one that writes, with errors that pass and that last. They
  covered a new store, `ingest` and `release` across a checkpoint, recovery from a kill, and `units`.
  Nothing printed was lost, no store looked damaged, and running the command again finished the job.
- 2,056 stores as a power loss could leave them, rebuilt from traces of the built program with random
  unsynced sectors and renames left out, some just after a kill. The same held of all of them.
- Paths with links, `..` and `/./`, a store that's its own inbox or inside another store, and a copy
  made of hard links.
- Bare CRs, zero bytes, the year 0, a leap second, nanoseconds, `-0.00`, and names that look like
  numbers or formulas in an export.
- Not tried: a real power loss, a disk that's really full, or a second user. What README.md calls
  proved wasn't checked again, as the issue asked.

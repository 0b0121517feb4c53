# Reviews

## 2027-01-07, of 98f17fc
One bug was found. It gives no wrong verdict, and nothing was found wrong with `--without`.

### Bug: `echo 0 > store/tally` doesn't accept a larger log that has lost its end
    mkdir inbox
    { echo screw,time,result,torque,angle
      seq -f 'V%g/a,2025-03-04T06:00:00Z,pass,12,90' 150000; } > inbox/1.csv
    rundown ingest store inbox
    truncate -s -100 store/rundowns.1    # the last 100 of 9 million bytes
    echo 0 > store/tally
    rundown history store V1/a
    rundown ingest store inbox

- **The right answer:** the store opens with what's left, and `ingest` puts back what was lost.
  README.md says "If you have no good copy, `echo 0 > store/tally` accepts a log that has lost its
  end", and two earlier tickets ask that this still works. It does for a store of 50,000 such rows.
- **What it did:** both commands, and `rejected` and `units`, print `rundown: the journal is damaged`
  and exit with 2. No other way is given to get at the rundowns that are still in the file, and their
  batches may have been deleted, as README.md allows.
- **Other stores:** one of 400 batches of 500 rows was accepted with 70% of its log left, but not with
  68% or less. One of just 30,000 rundowns, whose `ingest` had once been killed and run again, was
  accepted with 70% left, but not with 50%.

### For the owner to decide
Each was seen on the built program. Gaps that you accepted in an earlier ticket aren't repeated.
1. **An unfinished copy over an older copy isn't noticed.** `V1/a` passed, the store was copied, and a
   rejection was then acknowledged. A second copy to the same folder was cut off in `rundowns.0`, so
   the old `tally` stayed. That copy says `V1/a: passed`, and releases V1. It's no worse than the older
   copy, but README.md says that an unfinished copy gives no verdicts. Copying to a new folder is safe.
2. **A space beside the `/` hides a bad screw from its unit.** With a good pass for `V1/a`, and a later
   rejection for `V1 /a`, V1 is released. So is a unit with a later pass at 99 Nm for `V2/ a`, whose
   limits are 11 to 13. A space at either end of a whole name is refused, but these are acknowledged.
3. **A mistaken `--without` can't be taken back.** After `release … V3 --without tow`, a run without the
   option says `V3: held` and `V3/tow: missing`, but `units` goes on saying `V3: released`. The ticket
   asks for that. But no command withdraws a release or shows what it skipped.
4. **A screw at a skipped position can still hold its unit.** A tow bar that was fitted and taken off
   is `loose`, and one that passed at 5 Nm is a `torque` fault. This is NOTES.md's open question.
5. **One release shuts out the build from before `--without`.** That build then refuses the store, with
   exit code 2. It does the store no harm.

### What was tried, and was right
- The 24 given cases, and 10,000 random steps against a separate model, with ties, skipped positions,
  recalls, checkpoints, and stores begun by the build from before `--without`.
- `--without` in each place and form, with positions such as `--help`, `--` and `a,b`. Some 22,000
  characters in names, odd numbers and times, byte-order marks, quotes and a repeated header.
- 140 runs of `ingest` and `release` under a random kill or limit on file size. Commands that overlap,
  a store that's moved or replaced in use, links, odd file names, full or closed output, a plan from a
  pipe, `units` piped into `release`, and an export ingested again.
- Six million rundowns in one batch (7 s), releasing their 60,000 units (29 s, 2 GB), a screw with a
  million rundowns, 30,000 batches, and 20,000 skipped positions.
- Not tried: a real power loss, a full disk under the store, or a second user.

### What's called proved
Two slips in a scratch copy left all 187 claims proved. The committed code has neither.
- `Journal.commit` and `Journal.release` set `@tallied` to the new counts. Then `acknowledged` and
  `released` are printed while the file `tally` still says 0.
- `main` passes only the first 100 units to `release.run`.

# Rundown Journal Engine

`rundown` keeps each screw's rundowns in a folder, gives the screw's verdict, and recovers by itself
after a crash. A re-tightening supersedes a rejection only if a loosening with a negative angle was
recorded between the two. Rundowns may arrive in any order, and more than once. It also releases
units against a plan, and shows which of them later need recalling.

## Running it

    stet release -o out/rundown

    mkdir inbox
    cat > inbox/0600.csv <<END
    screw,time,result,torque,angle
    door-1,2027-01-07T06:00:00Z,reject,8.1,41.5
    door-1,2027-01-07T06:02:00Z,pass,12,90.25
    door-1,2027-01-07T06:01:00Z,loosen,,-360
    door-2,2027-01-07T06:00:30Z,reject,7.9,38
    END

    out/rundown ingest store inbox      # acknowledged 0600.csv: 4 new, 0 already held
    out/rundown history store door-1    # door-1: passed, then its rundowns and total angle
    out/rundown rejected store          # door-2
    out/rundown export store --from 2027-01-07T06:00:00Z --to 2027-01-07T14:00:00Z

- **A batch** is a .csv file with those five columns, ending in a line break. Times need a zone,
  torque is in newton metres with up to 3 decimals, and angles are in degrees with up to 2. Only a
  loosening may leave out its torque. One bad row refuses the whole batch, but not the others.
- **A row** has to be on one line. A cell may be quoted, but a line break in any cell refuses the
  batch, even in the header or an ignored column. The message gives the line where that row begins.
- **A time** may be at most ten minutes ahead of the station's clock when its batch is read. A row
  with a later one is bad. That's the only check on clocks: one that's behind, or only a little ahead,
  goes unnoticed, and a refused batch is accepted once its times have come, so take a misdated one out
  of the inbox. Rundowns that are already in a store count whatever their times are.
- **`ingest`** never changes the inbox, and is safe to run again at any time. You can delete a
  complete batch once its `acknowledged` line has been printed. **But keep the batches, or a copy of
  the store, somewhere else.** Only they can put back what a damaged store has lost, and some cuts in
  its log lose the whole store, as "Rescuing a store" explains.
- **A verdict** is `rejected` while any rejection is still open. Otherwise it's `passed`, or `loose`
  if the screw hasn't been tightened since it was last loosened.
- **`export`** prints CSV, with the rundowns from `--from` up to but not including `--to`. Each row
  has its screw's current verdict, and says whether a rejection is `open` or `superseded`.
- **Commands take turns,** in the order that they began to wait. So a report or a `release` that
  starts a second or more after an `ingest` began to wait goes after it, and later reports can't keep
  either of those out. Reports run side by side, and need only read the store. A waiting command that's
  killed holds up nobody. The order relies on Linux's locks, and on every command being of this build
  or a later one.
- **The exit code** is 1 for a refused batch, an unknown screw or a held unit, and 2 for any other
  failure.
- **A damaged store,** such as an unfinished copy, gives no verdicts. It's noticed because its file
  `tally` counts every rundown that was acknowledged and every release that was printed, and a log
  without that file is damaged too. No command changes a damaged store. Copy a store between runs of
  `ingest` and `release`.

### Releasing units
In `VIN7/door/1`, the unit is `VIN7` and the position is `door/1`. A screw with no `/`, or nothing
before it, has no unit. A screw's name or a plan's position is bad if it has any kind of space at
either end, or directly before or after a `/`.

    cat > plan.csv <<END
    position,min_torque,max_torque
    door/1,11,13
    hinge,20,25
    END

    out/rundown release store plan.csv VIN6 VIN7    # VIN6: released, VIN7: held, and its faults
    out/rundown units store                         # VIN6: released, VIN7: not released
    out/rundown release store plan.csv VIN8 --without hinge    # VIN8 was built without a hinge

- **A plan** has those three columns, and follows a batch's rules. It needs at least one row, and
  can't repeat a position or have a minimum above its maximum.
- **A fault** is the first of these that applies to one of a unit's screws: `missing`, if it's
  planned and has no rundowns; `rejected` or `loose`, if that's its verdict, planned or not; and
  `torque 14.200 Nm`, if it's planned and has a pass outside its limits that hasn't been superseded
  as a rejection would be. The limits themselves are allowed.
- **`release`** answers the units in the order given, and holds those that have a fault. A bad plan or
  a bad name releases nothing. Put `--` before names that could begin with a dash. `released` is
  printed once it would survive a power loss, and the store keeps the plan with it. Releasing a unit
  again replaces its plan, and holding it changes nothing.
- **`--without POSITION`** says that all the units in this run were built without that position, so
  its screw isn't `missing`. If a unit has rundowns there after all, they're judged as usual, against
  the plan's limits too. Give it once for each position, before, between or after the units, but ahead
  of any `--`. Each has to be exactly one of the plan's, so `tow` doesn't stand for `tow/1`, and one
  position has to be left. Otherwise the exit code is 2, and nothing is released. The store keeps what
  a release skipped with its plan, and a later release of that unit goes only by its own `--without`.
- **`units`** lists each unit that has a rundown as `released`, `not released` or `recall`. A recall is
  a released unit that now has faults under its kept plan and what that release skipped. They follow
  it, until rework clears them.

### Rescuing a store
If you have no good copy, `echo 0 > store/tally` accepts a log that has lost its end. The store opens
without the batches and releases that the cut reached, each of which is lost whole. Its verdicts may
then be wrong until you've ingested those batches again. A unit whose release was lost shows as
`not released`, or goes by an earlier plan, until you release it again.

**A cut can't be rescued if it reaches the log's first line, or the part that was last rewritten.**
Every command then exits with 2, and says to restore a copy or ingest the batches into a new store,
where the units have to be released again. All that the log holds is rewritten at these times:
- Just before a new batch or release is saved, if the log has grown by 4 MiB since it was last
  rewritten, and has at least doubled. So in a larger store, half of the log or more is usually past
  rescue, but the latest batch or release isn't. It may be if a later save failed, or if an earlier
  build saved it, since those rewrote the log just after saving.
- When `ingest` or `release` recovers from a crash or an earlier cut. Until something new is saved, no
  cut can then be rescued, so that's a good time to copy the store.

### Size
Each command loads the whole store. A million rundowns take up to about 60 MB of disk, 120 to 300 MB of
memory and under a second to load. `ingest` and `release` load it twice, to look for damage before they
change anything. At that size, releasing 500 units of 100 screws takes about two seconds, on a disk
that syncs quickly, and `units` about one. Each release has its own copy of its plan, so 10,000 of
those add about 20 MB of disk and 90 MB of memory.

## What's proved
A store keeps its data in a *log*, to which each batch or release is added as one *record*. From time
to time a *checkpoint* rewrites the log from what's in memory.

The proofs cover the rules below, but these jobs around them are only tested:
- Reading the command line, and passing its store, plan, names, times and `--without` to the command.
- Splitting a batch or a plan into a header and rows, accepting a good file, and refusing a bad name
  or header.
- Getting records to the disk and back. The proofs stop at the calls to Stet's log, server/wal.
- Keeping the file `tally` up to date. It's proved that an update is asked for before each
  `acknowledged` or `released`, but not that the file then has the new counts.
- Turning answers into text, except where a rule says so, and the exit codes.

**Verdicts**
- A screw is rejected exactly when one of its rejections has no later tightening with a loosening
  by a negative angle strictly between the two.
- It's passed only if a pass came after all its rejections, and all its loosenings by a negative angle.
- The order of its rundowns, and repeats of them, don't change its verdict. Nor does adding a
  rundown for another screw.

**Reading a batch**
- Unless `ingest` stops with an error, it reads every batch that the inbox had when it started,
  however many there are, and acknowledges or refuses each one. Which file names count as batches is
  only tested.
- No cell of an accepted batch or plan has a line break in it, so no row is hidden inside another.
  That the message gives the right line is only tested.
- If a file is accepted, its batch has the rundown of each row and no others, with exactly that row's
  screw, time, result, torque and angle. `ingest` saves it as it was read.
- No rundown is saved whose time is more than ten minutes ahead of the station's clock, and a row is
  only refused as being in the future if it's further ahead than that.

**Keeping it**
- Saving a batch adds exactly its rundowns to those in memory, each once, or none if it fails.
- A batch's new rundowns, and no others, go to the log in a single record.
- `acknowledged` is only printed once the log has confirmed that record, and whatever it recovered
  from a crash. It's one line, with no control characters, whatever the file is called. That it names
  the right file and counts is only tested.
- A checkpoint is given exactly the rundowns in memory and each unit's latest release. One is asked
  for, if it's due, before each batch or release that's added to the log, and a run that succeeds
  always adds a record after it.
- Loading a record adds exactly its rundowns and its release. One that can't be read is refused.

**Reports**
- `history` begins with the screw's verdict, and ends with the exact sum of all its angles, which
  can't overflow. It lists each rundown once, in order, and finds which rejections are open.
- `export` has one row for each rundown in the shift and no others, in order, each with its screw's
  verdict and whether it's an open rejection. NOTES.md gives both orders, which have no ties.
- `rejected` finds exactly the screws with that verdict, once each, in order of name.
- `units` finds exactly the units that have a rundown, once each, in order of name. One is a `recall`
  exactly when it was released and has a fault under its kept plan and what that release skipped.

**Releases**
- A unit is only released if all of its screws that have rundowns are `passed`, and each planned screw
  has a pass within its limits. Since that pass, the screw can't have been rejected, loosened by a
  negative angle or tightened to a torque outside them. Only a skipped screw may have no rundowns.
- The same holds of a unit that `units` shows as `released`, under its kept plan and what it skipped.
- A unit is never held or recalled for a skipped screw that has no rundowns. One that has some is
  judged as if it hadn't been skipped.
- A screw's fault is the first that applies. A `torque` fault gives the earliest pass outside the
  limits that hasn't been superseded. A unit's faults are exactly those of its own screws, once each,
  in order of name.
- Unless `release` stops with an error, it answers each unit in turn. It holds a unit only if it has
  faults under this run's plan and `--without`. Otherwise it releases it, and keeps just those with it.
- `--without` is accepted exactly if its positions are all in the plan and leave one over. Otherwise
  the store isn't opened.
- If a plan is accepted, it has the position and limits of each row and no others, and no position is
  repeated.
- `released` is only printed once the log has confirmed a record with that unit, its plan and what it
  skipped. It's printed before the next release is saved.
- A release changes no rundown and no other unit's release, and a batch changes no release.

The compiler also checks that a batch is saved or abandoned on every path, and that records are only
added to the log by opening the store, a batch, a release or a checkpoint. And only reading a batch
asks what time it is, so no report depends on when it's asked for.

## What's checked at run time
- Each command checks that the store has at least as many rundowns and releases as its tally says, and
  the log checks each record's checksum. An old tally can't show that newer records are lost, so copy
  a store to a new folder, and not over an older copy.
- It's proved that a report needs a tally, that `ingest` and `release` look for damage before they
  write a tally or open the log for writing, and that they never open a log without a tally. Telling a
  damaged store from a folder that has no store yet is only tested.

## What's only tested
Besides the jobs named above:
- That the files hold the acknowledged batches, each whole, and the releases that were printed, after
  a kill, a power loss or a disk fault, even during a checkpoint, and that none of those makes a store
  look damaged. NOTES.md says what happens to the batch or the release that was under way.
- That a store from before there were releases, or before `--without`, opens. A build from before
  releases can't read what this one writes, and one from before `--without` can't read its releases,
  even those that skip nothing.
- That a store is reported as damaged, and is left as it was, if its log is cut short or changed at
  any byte of its records, or if it has lost some of its files.
- That a cut log, once its tally is reset, either opens with whole batches or says what to do.
- That the store's files keep their owner, group and mode.
- That commands which overlap take turns, in the order they came, even if some are killed.
- The reports and `release` from end to end, which are compared line by line with a plain model.

## The code
src/rules has the rules for verdicts, faults and recalls, src/journal the files and recovery, and
src/command what the commands read and print.

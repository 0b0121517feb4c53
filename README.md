# Rundown Journal Engine

On an assembly line, electric nutrunners tighten every screw and report each turn as a *rundown*: its
time, its torque, its angle and whether it passed. The line's controller drops the rundowns into a
folder, in CSV files called *batches*.

The command `rundown` keeps them in a folder of its own, the *store*, which recovers by itself after a
crash. Quality engineers can then ask for any screw's history and verdict. It also releases each
*unit*, such as a car, whose screws meet a *plan*, and shows which units later need recalling.

Its main rule is that a rejected screw stays rejected until it has been loosened, by a negative angle,
and then tightened again. Only the rundowns' times count, so they may arrive in any order, and more
than once.

## From a batch to a release
Build the program with `stet release -o out/rundown`. Then write a batch, and have `ingest` keep it.
Each screw's name is its unit, a slash, and its position in that unit.

```sh
mkdir inbox
cat > inbox/2025-03-04-0600.csv <<END
screw,time,result,torque,angle
VIN6/door,2025-03-04T06:00:00Z,reject,8.1,41.5
VIN6/door,2025-03-04T06:01:00Z,loosen,,-360
VIN6/door,2025-03-04T06:02:00Z,pass,12,90.25
VIN6/hinge,2025-03-04T06:03:00Z,pass,22,85
VIN7/door,2025-03-04T06:10:00Z,reject,7.9,38
END
out/rundown ingest store inbox
```
```text
journal: rundowns wasn't in store, so a new empty one was created there
acknowledged 2025-03-04-0600.csv: 5 new, 0 already held
```

VIN6's door screw was loosened and tightened again, so its rejection no longer counts.

```sh
out/rundown history store VIN6/door
```
```text
VIN6/door: passed
2025-03-04T06:00:00.000Z  reject    8.100 Nm     41.50 deg  superseded
2025-03-04T06:01:00.000Z  loosen           -   -360.00 deg
2025-03-04T06:02:00.000Z  pass     12.000 Nm     90.25 deg
total angle: -228.25 deg
```

Now write a plan, which says what screws a unit has to have and at what torques, and ask to release
both units. VIN6 meets the plan. VIN7 is held, and its faults are listed.

```sh
cat > plan.csv <<END
position,min_torque,max_torque
door,11,13
hinge,20,25
END
out/rundown release store plan.csv VIN6 VIN7
```
```text
VIN6: released
VIN7: held
  VIN7/door: rejected
  VIN7/hinge: missing
```

## The commands
| Command | What it does |
|-|-|
| `ingest STORE INBOX` | It keeps the batches that are in the folder INBOX, and makes the store if there's none. |
| `history STORE SCREW` | It shows a screw's verdict and all of its rundowns. |
| `rejected STORE` | It lists the screws that are still rejected. |
| `export STORE --from TIME --to TIME` | It prints a shift's rundowns as CSV. |
| `release STORE PLAN UNIT...` | It releases each of those units that has no fault, and holds the others. |
| `units STORE` | It lists the units, and shows which need recalling. |

The rules for verdicts, faults, releases and recalls are proved, for every input. So is the rule that
nothing is acknowledged or released until the store's log has confirmed it. That the files then survive
a crash is only tested, and so are the command line, the order in which commands take turns, and most
of the printed text. "What's proved" and the sections after it give the full lists.

## The fine print
The exit code is 1 for a refused batch, an unknown screw or a held unit. It's 102 if memory runs out,
141 if the output's reader has gone away, and 2 for any other failure. NOTES.md has the rarer cases
that this page leaves out.

### Batches
- A batch has the example's five columns, and ends in a line break. Times need a zone, torque is in
  newton metres with up to 3 decimals, and angles are in degrees with up to 2. Only a loosening may
  leave out its torque. One bad row refuses the whole batch, but not the other batches.
- A row has to be on one line. A cell may be quoted, but a line break in any cell refuses the batch,
  even in the header or an ignored column. The message gives the line where that row begins.
- In `VIN7/door/1`, the unit is `VIN7` and the position is `door/1`. A screw with no `/`, or nothing
  before it, has no unit. A name is bad if it has any kind of space at either end, or directly before
  or after a `/`.
- A time may be at most ten minutes ahead of the station's clock when its batch is read. A row with a
  later one is bad. That's the only check on clocks, so one that's behind, or only a little ahead, goes
  unnoticed. A refused batch is accepted once its times have come, so take a misdated one out of the
  inbox. Rundowns that are already in a store count whatever their times are.

### The inbox
- `ingest` never changes the inbox, and is safe to run again at any time. It takes the files in order
  of name, and ignores names that begin with a dot or don't end in .csv. The controller should write
  each batch under such a name, and rename it once it's complete.
- Folders inside the inbox aren't read.
- You can delete a complete batch once its `acknowledged` line has been printed. **But keep the
  batches, or a copy of the store, somewhere else.** Only they can put back what a damaged store has
  lost, and some cuts in its log lose the whole store, as "Rescuing a store" explains.
- **The controller must never use a batch's name twice.** A file that's replaced during `ingest` is
  acknowledged by that name, so deleting it loses the new rows.
- A batch that's deleted while `ingest` waits for its turn is refused, with exit code 1.
- A file that's too large for memory ends `ingest` with exit code 102, before the later batches. Take
  it out of the inbox to let them in.

### Reports
- A screw's verdict is `rejected` while any of its rejections is still open. Otherwise it's `passed`,
  or `loose` if the screw hasn't been tightened since it was last loosened.
- `export` takes times such as `2025-03-04T06:00:00Z`, and prints the rundowns from `--from` up to but
  not including `--to`. Each row has its screw's current verdict, and says whether a rejection is `open`
  or `superseded`.
- `units` lists each unit that has a rundown as `released`, `not released` or `recall`. A recall is a
  released unit that now has faults under its kept plan and what that release skipped. The faults are
  listed under it, until rework clears them.

### Releases
- A plan has the example's three columns, and follows a batch's rules on lines, columns, names and
  torques. It needs at least one row, and can't repeat a position or have a minimum above its maximum.
- A screw's fault is the first of these that applies. It's `missing` if it's planned and has no
  rundowns. It's `rejected` or `loose` if that's its verdict, whether or not it's planned. And it has a
  fault such as `torque 14.200 Nm` if it's planned, and has a pass outside its limits that hasn't been
  superseded as a rejection would be. The limits themselves are allowed.
- `release` answers the units in the order given. A bad plan or a bad name releases nothing. Put `--`
  before names that could begin with a dash.
- `released` is printed once it would survive a power loss, and the store keeps the plan with it.
  Releasing a unit again replaces its plan, and holding it changes nothing.
- `--without POSITION` says that all the units in this run were built without that position, so its
  screw isn't `missing`. If a unit has rundowns there after all, they're judged as usual, against the
  plan's limits too. The store keeps what a release skipped with its plan, and a later release of that
  unit goes only by its own `--without`.
- Give `--without` once for each position, before, between or after the units, but ahead of any `--`.
  Each has to be exactly one of the plan's, so `tow` doesn't stand for `tow/1`, and one position has to
  be left. Otherwise the exit code is 2, and nothing is released.

### Commands that overlap
Commands take turns, in the order that they began to wait. So a report or a `release` that starts a
second or more after an `ingest` began to wait goes after it, and later reports can't keep either of
those out. Reports run side by side, and need only read the store. A waiting command that's killed
holds up nobody. The order relies on Linux's locks, and a build from before commands were queued
doesn't keep to it.

### The store's files
- `rundowns.0` and `rundowns.1` are the *log*, to which each batch or release is added as one *record*.
  From time to time a *checkpoint* rewrites the log from what's in memory.
- `tally` counts every rundown that was acknowledged and every release that was printed. A store that
  has fewer, as an unfinished copy may, is damaged, and so is a log without that file. A damaged store
  gives no verdicts, and no command changes it. Copy a store between runs of `ingest` and `release`.
- `rundowns.torn` may be left by a recovery. When `ingest` or `release` removes a broken record from the
  log's end, after a crash or a rescue, it saves the first 256 KiB there for you to look at. No command
  reads that file, and the next such recovery replaces it, so you may delete it.

### Rescuing a store
If you have no good copy, `echo 0 > store/tally` accepts a log that has lost its end. The store opens
without the batches and releases that the cut reached, each of which is lost whole. Its verdicts may
then be wrong until you've ingested those batches again. A unit whose release was lost shows as
`not released`, or goes by an earlier plan, until you release it again.

**A cut can't be rescued if it reaches the log's first line, or the part that was last rewritten.**
Every command then exits with 2, and says to restore a copy or ingest the batches into a new store,
where the units have to be released again. All that the log holds is rewritten at these times:
- Just before a new batch or release is saved, if the log has grown by 4 MiB since it was last
  rewritten, and has at least doubled. So in a larger store, half of the log or more is usually past
  rescue, but the latest batch or release isn't. It may be if a later save failed, or if an earlier
  build saved it, since those rewrote the log just after saving.
- When `ingest` or `release` recovers from a crash or an earlier cut. Until something new is saved, no
  cut can then be rescued, so that's a good time to copy the store.

### Size
Each command loads the whole store. A million rundowns take up to about 60 MB of disk, 120 to 300 MB of
memory and under a second to load. `ingest` and `release` load it twice, to look for damage before they
change anything. At that size, releasing 500 units of 100 screws takes about two seconds, on a disk
that syncs quickly, and `units` about one. Each release has its own copy of its plan, so 10,000 of
those add about 20 MB of disk and 90 MB of memory.

## What's proved
The proofs cover the rules below, but these jobs around them are only tested:
- Reading the command line, and passing its store, plan, names, times and `--without` to the command.
- Splitting a batch or a plan into a header and rows, accepting a good file, and refusing a bad name
  or header.
- Getting records to the disk and back. The proofs stop at the calls to Stet's log, server/wal.
- Keeping the file `tally` up to date. It's proved that an update is asked for before each
  `acknowledged` or `released`, but not that the file then has the new counts.
- Turning answers into text, except where a rule says so, and the exit codes.

**Verdicts**
- A screw is rejected exactly when one of its rejections has no later tightening with a loosening
  by a negative angle strictly between the two.
- It's passed only if a pass came after all its rejections, and all its loosenings by a negative angle.
- The order of its rundowns, and repeats of them, don't change its verdict. Nor does adding a
  rundown for another screw.

**Reading a batch**
- Unless `ingest` stops with an error, it reads every batch that the inbox had when it started,
  however many there are, and acknowledges or refuses each one. Which file names count as batches is
  only tested.
- No cell of an accepted batch or plan has a line break in it, so no row is hidden inside another.
  That the message gives the right line is only tested.
- If a file is accepted, its batch has the rundown of each row and no others, with exactly that row's
  screw, time, result, torque and angle. `ingest` saves it as it was read.
- No rundown is saved whose time is more than ten minutes ahead of the station's clock, and a row is
  only refused as being in the future if it's further ahead than that.

**Keeping it**
- Saving a batch adds exactly its rundowns to those in memory, each once, or none if it fails.
- A batch's new rundowns, and no others, go to the log in a single record.
- `acknowledged` is only printed once the log has confirmed that record, and whatever it recovered
  from a crash. It's one line, with no control characters, whatever the file is called. That it names
  the right file and counts is only tested.
- A checkpoint is given exactly the rundowns in memory and each unit's latest release. One is asked
  for, if it's due, before each batch or release that's added to the log, and a run that succeeds
  always adds a record after it.
- Loading a record adds exactly its rundowns and its release. One that can't be read is refused.

**Reports**
- `history` begins with the screw's verdict, and ends with the exact sum of all its angles, which
  can't overflow. It lists each rundown once, in order, and finds which rejections are open.
- `export` has one row for each rundown in the shift and no others, in order, each with its screw's
  verdict and whether it's an open rejection. NOTES.md gives both orders, which have no ties.
- `rejected` finds exactly the screws with that verdict, once each, in order of name.
- `units` finds exactly the units that have a rundown, once each, in order of name. One is a `recall`
  exactly when it was released and has a fault under its kept plan and what that release skipped.

**Releases**
- A unit is only released if all of its screws that have rundowns are `passed`, and each planned screw
  has a pass within its limits. Since that pass, the screw can't have been rejected, loosened by a
  negative angle or tightened to a torque outside them. Only a skipped screw may have no rundowns.
- The same holds of a unit that `units` shows as `released`, under its kept plan and what it skipped.
- A unit is never held or recalled for a skipped screw that has no rundowns. One that has some is
  judged as if it hadn't been skipped.
- A screw's fault is the first that applies. A `torque` fault gives the earliest pass outside the
  limits that hasn't been superseded. A unit's faults are exactly those of its own screws, once each,
  in order of name.
- Unless `release` stops with an error, it answers each unit in turn. It holds a unit only if it has
  faults under this run's plan and `--without`. Otherwise it releases it, and keeps just those with it.
- `--without` is accepted exactly if its positions are all in the plan and leave one over. Otherwise
  the store isn't opened.
- If a plan is accepted, it has the position and limits of each row and no others, and no position is
  repeated.
- `released` is only printed once the log has confirmed a record with that unit, its plan and what it
  skipped. It's printed before the next release is saved.
- A release changes no rundown and no other unit's release, and a batch changes no release.

The compiler also checks that a batch is saved or abandoned on every path, and that records are only
added to the log by opening the store, a batch, a release or a checkpoint. And only reading a batch
asks what time it is, so no report depends on when it's asked for.

## What's checked at run time
- Each command checks that the store has at least as many rundowns and releases as its tally says, and
  the log checks each record's checksum. An old tally can't show that newer records are lost, so copy
  a store to a new folder, and not over an older copy.
- It's proved that a report needs a tally, that `ingest` and `release` look for damage before they
  write a tally or open the log for writing, and that they never open a log without a tally. Telling a
  damaged store from a folder that has no store yet is only tested.

## What's only tested
Besides the jobs named above:
- That the files hold the acknowledged batches, each whole, and the releases that were printed, after
  a kill, a power loss or a disk fault, even during a checkpoint, and that none of those makes a store
  look damaged. NOTES.md says what happens to the batch or the release that was under way.
- That a store from before there were releases, or before `--without`, opens. A build from before
  releases can't read what this one writes, and one from before `--without` can't read its releases,
  even those that skip nothing.
- That a store is reported as damaged, and is left as it was, if its log is cut short or changed at
  any byte of its records, or if it has lost some of its files.
- That a cut log, once its tally is reset, either opens with whole batches or says what to do.
- That the store's files keep their owner, group and mode.
- That commands which overlap take turns, in the order they came, even if some are killed.
- The reports and `release` from end to end, which are compared line by line with a plain model.

## The code
- src/rules has the rules for names, verdicts, faults and recalls.
- src/journal has the store's files, recovery and the search for damage.
- src/command has what the commands read and print, and src/main.stet reads the command line.
- A module's tests are beside it. Those in src/end_to_end run whole commands on a simulated machine,
  with the helpers in src/main.tests, and the scripts in test/ run the built program.

To check a change, run `stet prove --thorough`, and then `stet test --thorough --scripts`.

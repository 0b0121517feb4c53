// Every screw's rundowns, each held once.
pub module

import ./naming { Screw }
import ./rundown { Rundown }
import ./verdict { Verdict }

pub data Entry { screw: Screw, rundown: Rundown }

pub type Histories { by_screw: Map<Screw, Set<Rundown>>, total: Size }
  claim @total == @by_screw.values().sum(rundowns => rundowns.size)
  claim every _, rundowns in @by_screw { not rundowns.is_empty() }

pub fn Histories.new() -> Histories {
  claim every entry: Entry { not result.has(entry) }

  Histories { by_screw: Map(), total: 0 }
}

pub fn Histories.has(self, entry: Entry) -> Bool {
  @by_screw.get(entry.screw) is some(rundowns) and rundowns.has(entry.rundown)
}

// Returns how many rundowns there are, of all the screws.
pub fn Histories.size(self) -> Int {
  claim result == @by_screw.values().sum(rundowns => rundowns.size)

  @total
}

pub fn Histories.add(edit self, entry: Entry) {
  // This entry is gained, and no other is gained or lost.
  claim every other: Entry { @has(other) == (other == entry or (old self).has(other)) }

  // No other screw's history or verdict changes.
  claim every screw: Screw {
    if screw != entry.screw {
      @rundowns(screw) == (old self).rundowns(screw)
        and @verdict(screw) == (old self).verdict(screw)
    }
  }

  if @by_screw.get_or_insert(entry.screw, Set()).add(entry.rundown) { @total += 1 }
}

pub fn Histories.add_all(edit self, entries: [Entry]) {
  claim every entry: Entry { @has(entry) == ((old self).has(entry) or entries.has(entry)) }

  for at, added in entries {
    invariant every entry: Entry {
      @has(entry) == ((old self).has(entry) or entries[..at].has(entry))
    }

    @add(added)
  }
}

// Returns the screw's rundowns in the order they arrived. An unknown screw has an empty list.
pub fn Histories.rundowns(self, screw: Screw) -> List<Rundown> {
  claim every rundown: Rundown {
    result.count(each => each == rundown) == if @has(Entry { screw, rundown }) { 1 } else { 0 }
  }

  rundowns = @by_screw.get(screw) else return []
  rundowns.keys()
}

pub fn Histories.verdict(self, screw: Screw) -> Verdict {
  // This is what ties the rules in verdict.stet to all of this screw's rundowns, and no others.
  claim result == verdict.judge(@rundowns(screw))

  verdict.judge(@rundowns(screw))
}

// Returns the screws in the order they first arrived.
pub fn Histories.screws(self) -> List<Screw> {
  claim every entry: Entry {
    if @has(entry) { result.has(entry.screw) }
  }

  claim every screw: Screw { result.count(each => each == screw) <= 1 }
  claim every screw: Screw { result.has(screw) == not @rundowns(screw).is_empty() }

  @by_screw.keys()
}

// Returns the screws that are still rejected, by name.
pub fn Histories.rejected(self) -> List<Screw> {
  claim every screw: Screw { result.has(screw) == (@verdict(screw) is :rejected) }
  claim every i in 1..result.size { result[i - 1] < result[i] }

  @screws().filter(screw => @verdict(screw) is :rejected).sorted()
}

// A shift includes its start but not its end, so that no rundown is in two shifts.
pub data Shift { start: Moment, end: Moment }

// Returns the screw's rundowns during the shift.
pub fn Histories.during(self, screw: Screw, shift: Shift) -> List<Rundown> {
  claim every rundown: Rundown {
    result.count(each => each == rundown)
      == if @has(Entry { screw, rundown }) and shift.start <= rundown.time < shift.end {
        1
      } else {
        0
      }
  }

  @rundowns(screw).filter(rundown => shift.start <= rundown.time < shift.end)
}

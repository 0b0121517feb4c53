// What the log saves, and what its records add up to.
pub module

import bytes { Bytes }
import rules/histories { Entry, Histories }
import rules/naming { Unit }
import rules/releases { Release, Releases }
import ./tally { Tally }

// A batch, one screw's part of a checkpoint, or a release. An empty one means nothing.
internal data Record { entries: List<Entry>, release: Release? = none }

Record is Bytes { is_saved = true }

// All that a store holds.
pub data Contents { histories: Histories, releases: Releases }

internal fn Contents.new() -> Contents {
  Contents { histories: Histories.new(), releases: Releases.new() }
}

internal fn Contents.tally(self) -> Tally {
  Tally { rundowns: @histories.size(), releases: @releases.ever_made() }
}

// Adds a saved record to what's held. Returns false if it isn't a `Record`.
internal fn replay(edit held: Contents, saved: [u8]) -> Bool {
  // A record of ours is accepted, and adds its rundowns and no others.
  claim every written: Record {
    if bytes.spells(saved, written) {
      result and every entry: Entry {
        held.histories.has(entry) == ((old held.histories).has(entry) or written.entries.has(entry))
      }
    }
  }

  // It changes no release but its own, which it keeps.
  claim every written: Record {
    if bytes.spells(saved, written) {
      if written.release is some(release) {
        has_gained(held.releases, old held.releases, release)
      } else {
        identical(held.releases, old held.releases)
      }
    }
  }

  // Anything else is refused, and not skipped.
  claim result == (bytes.try_decode<Record>(saved) is not none)

  record = bytes.try_decode<Record>(saved) else return false
  held.histories.add_all(record.entries)
  if record.release is some(release) { held.releases.put(release) }
  true
}

internal spec fn has_gained(now: Releases, earlier: Releases, release: Release) -> Bool {
  now.by_unit.get(release.unit) == release and every other: Unit {
    other == release.unit or identical(now.by_unit.get(other), earlier.by_unit.get(other))
  }
}

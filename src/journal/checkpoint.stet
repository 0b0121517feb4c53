// Writes out all that a store holds, as the records that replace its log.
import bytes
import rules/histories { Entry, Histories }
import rules/naming { Screw }
import rules/releases { Releases }
import ./record { Record }

internal fn dump_histories(held: Histories, put: fn([u8])) {
  // A checkpoint loses no rundown.
  claim every entry: Entry {
    if held.has(entry) { was_put(entry) }
  }

  // And it makes none up.
  claim before put_record(record, _) {
    record.release is none and every entry in record.entries { held.has(entry) }
  }

  screws = held.screws()
  for at, screw in screws {
    invariant every entry: Entry {
      if held.has(entry) and screws[..at].has(entry.screw) { was_put(entry) }
    }

    put_record(record_of(held, screw), put)
  }
}

spec fn was_put(entry: Entry) -> Bool {
  any put_record(record, _) returned _ { record.entries.has(entry) }
}

fn record_of(held: Histories, screw: Screw) -> Record {
  claim every entry: Entry {
    result.entries.has(entry) == (entry.screw == screw and held.has(entry))
  }

  Record { entries: held.rundowns(screw).map(rundown => Entry { screw, rundown }) }
}

internal fn dump_releases(kept: Releases, put: fn([u8])) {
  // A checkpoint has each unit's latest release, and no other.
  claim every _, release in kept.by_unit {
    any put_record(record, _) returned _ { record.release == release }
  }

  claim before put_record(record, _) {
    record.entries.is_empty()
      and record.release is some(release)
      and kept.by_unit.get(release.unit) == release
  }

  for _, release in kept.by_unit { put_record(Record { entries: [], release }, put) }
}

fn put_record(record: Record, put: fn([u8])) {
  claim before put_bytes(saved, _) { bytes.spells(saved, record) }
  claim put_bytes called

  put_bytes(bytes.encode(record), put)
}

// A claim can't name the calls of `put`, so it names this function's.
fn put_bytes(saved: [u8], put: fn([u8])) { put(saved) }

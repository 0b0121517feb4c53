// Rundowns that have been read but not kept.
pub module

import rules/histories { Entry }

// It ends in `Journal.commit` or in `abandon`. `size` counts its rows, even those that are repeats.
pub unique type Batch { pub readonly entries: Set<Entry>, pub readonly size: Size } must finish

pub fn Batch.new() -> Batch {
  claim result.entries.is_empty() and result.size == 0

  Batch { entries: Set(), size: 0 }
}

pub fn Batch.add(edit self, entry: Entry) {
  claim every other: Entry {
    @entries.has(other) == (other == entry or (old @entries).has(other))
  }

  claim @size == old @size + 1

  @entries.add(entry)
  @size += 1
}

pub fn Batch.abandon(take self) { Batch { .. } = take self }

// Only the journal can finish a batch in this way.
internal fn Batch.into_entries(take self) -> Set<Entry> {
  Batch { entries, .. } = take self
  entries
}

// The two files that server/wal keeps a store's log in.
import io

internal const log_name = "rundowns"
const file_names: List<Text> = ["{log_name}.0", "{log_name}.1"]

internal fn any_exists(folder: Path) -> Bool {
  file_names.any(name => io.exists("{folder}/{name}"))
}

// Returns whether each is missing or empty.
internal fn are_blank(folder: Path) -> Bool {
  not file_names.any(name => io.stat("{folder}/{name}") is some(file) and file.size > 0)
}

// Lets commands at a store in the order that they came. The store's lock doesn't do that by itself,
// since it goes to whoever tries first, and lets in any number of reports ahead of a writer.
//
// A command's place in the queue is a shared lock on one byte of the store's folder, which Linux
// keeps apart from the store's own lock. It writes nothing, needs only the right to read, and ends
// when its process does, however that happens.
import io
import tasks

const place_bits = 60
const place_count = 1 << place_bits
const patience = 10s  // As long as `io.lock` waits before it says why.

// Returns the store's lock, once each command that was waiting for it has had it or has gone.
pub fn wait(folder: Path, shared: Bool = false) -> io.Lock {
  // Without the slash, `io.lock` would make a file if nothing had that name. The queue is opened by
  // the same path, so that an error from either names the store alike.
  path: Path = "{folder}/"
  queue = io.Folder.open_to_read(path)
  place = first_place_behind_all(queue)
  if Disk.lock(queue.handle, place, 1, :shared) is :failed(reason) { fail queue.error("", reason) }

  var waited = 0s, has_explained = false
  while place > 0 and is_anyone_in(queue, 0, place) {
    pause = if waited < 1s { 1ms } else { 10ms }
    if tasks.sleep(pause) is not :woke { fail queue.error("", :canceled) }
    waited += pause
    if waited >= patience and not has_explained {
      Log.line("waiting for {folder}, behind commands that came earlier")
      has_explained = true
    }
  }

  // The place is kept until this returns, and is given up as `queue` closes.
  io.lock(path, shared: shared)
}

// Two commands that look at the same instant may get the same place, and then either goes first.
fn first_place_behind_all(queue: io.Folder) -> Int {
  if not is_anyone_in(queue, 0, place_count) { return 0 }

  // This finds the last place that's taken, a bit at a time.
  var last = 0
  for bit in reverse 0..place_bits {
    if is_anyone_in(queue, last + (1 << bit), place_count) { last += 1 << bit }
  }

  last + 1
}

fn is_anyone_in(queue: io.Folder, start: Int, end: Int) -> Bool {
  match Disk.is_locked(queue.handle, start, end - start) {
    :locked => true
    :unlocked => false
    :failed(reason) => fail queue.error("", reason)
  }
}

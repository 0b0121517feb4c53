// Rebuilds what a store holds from its log.
import ./damage { MissingFile, check_tally }
import ./record { Contents, replay }
import ./tally { Tally }

// Changes nothing. It returns none if no store has been made, and fails if the store is damaged.
internal fn load(folder: Path) -> Contents? {
  claim never uses files except [files.read]
  claim if succeeds and result is some(held) {
    last check_tally(_, checked) returned _ and identical(checked, held)
  }

  tallied = try damage.find_tally(folder)
  (_, held, _) = replay_and_check(
    folder,
    apply => damage.read_log(folder, apply),
  ) catch MissingFile(_) {
    damage.check_half_made(folder, tallied)
    return none
  }

  held
}

// `open` reads the log, and passes each record to the function that it's given. This returns its
// result, what the records add up to, and the tally, once that shows that none of them is lost.
internal fn replay_and_check<Opened, E>(
  folder: Path,
  open: fn(fn([u8]) -> Bool) -> Opened fails E,
) -> (Opened, Contents, Tally) {
  var held = Contents.new()
  opened = open(record => {
    claim last replay(_, saved) returned result and saved == record

    replay(edit held, record)
  })

  tallied = check_tally(folder, held)
  (opened, held, tallied)
}

// The rules for the names of screws, units and positions. The screw VIN7/door/1 is at the position
// door/1 of the unit VIN7.
pub module

import unicode

// A stray space would file a rejection under a screw that nobody asks about.
fn is_name(name: Str) -> Bool {
  not name.is_empty() and name.trim() == name and not name.chars.any(c => c.is_unsafe_to_print())
}

pub type Screw = Text where is_name(it), "isn't a screw's name"
pub type Unit = Text where is_name(it) and not it.has('/'), "isn't a unit's name"
pub type Position = Text where is_name(it), "isn't a position's name"

// A name that a file or `release` is given has to be one of these. The types above can't be as
// strict, since a store may hold deceptive names, and has to go on reporting them.
pub type NewScrew = Screw where not is_deceptive(it)
pub type NewUnit = Unit where not is_deceptive(it), "isn't a unit's name"
pub type NewPosition = Position where not is_deceptive(it)

// What a user is told of a screw or a position that isn't one of those.
pub const requirement =
  "has to have a name, with no hidden characters and no space around it or beside a /"

// Such a name, or its unit or position, would pass for another.
fn is_deceptive(name: Str) -> Bool {
  name.split('/').any(part => unicode.trim(part).size != part.size)
    or name.chars.any(c => unicode.is_default_ignorable(c))
}

// A screw's name, split at its first slash. The parts needn't be a `Unit` and a `Position`: the
// screw "V /" has the unit "V ", and an empty position.
pub data Place { unit: Str, position: Str }

// Returns none for a screw that's in no unit.
pub fn place_of(screw: Screw) -> Place? {
  (unit, position) = screw.cut('/')
  if unit.is_empty() { none } else { Place { unit, position: try position } }
}

pub fn unit_of(screw: Screw) -> Str? {
  claim every unit: Unit { (result == unit) == screw.starts_with("{unit}/") }
  claim if result is some(name) {
    not name.is_empty() and not name.has('/') and screw.starts_with("{name}/")
  }

  place_of(screw)?.unit
}

pub fn screw_at(unit: Unit, position: Position) -> Screw {
  claim result == "{unit}/{position}"
  claim unit_of(result) == unit and place_of(result)?.position == position

  Screw.of("{unit}/{position}") else panic("two names and a slash make a name")
}

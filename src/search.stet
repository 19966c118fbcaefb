// Finds a student from a few typed letters.
import unicode
import ./report { Name }
import ./roster { Roster }
import ./row { Row }

// The best is a whole name, then a seat, then the start of a name, and then the middle of one.
pub fn best_match(query: Str, rows: [Row], roster: Roster) -> Name? {
  if rows.any(row => row.student == query) { return Name.of(query) }
  wanted = unicode.name_key(query)
  if wanted.is_empty() { return none }

  closest = rows
    .filter_map(row => {
      name = unicode.name_key(row.student)
      if name == wanted { return (0, row.student) }
      name.find_bytes(wanted).map(position => (1 + position, row.student))
    })
    .min()

  if closest is some((0, student)) { return student }
  occupant(wanted, rows, roster) else closest?.1
}

// A student keeps their seat on the board after they've gone, so several may have the same one.
fn occupant(seat_key: Str, rows: [Row], roster: Roster) -> Name? {
  candidates = rows.filter_map(row => {
    if unicode.name_key(try row.seat) != seat_key { return none }
    seen = roster.tracks.get(row.student)?.last_seen
    (row.standing is not :left, seen is not none, seen else Moment.epoch(), row.student)
  })

  candidates.max()?.3
}

pub fn is_new(name: Name, rows: [Row]) -> Bool {
  key = unicode.name_key(name)
  rows.all(row => unicode.name_key(row.student) != key)
}

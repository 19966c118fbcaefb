// Finds a student from a few typed letters.
import unicode
import ./board { Row }
import ./report { Name }
import ./roster { Roster }

// A whole name or seat beats the start of a name, and that beats the middle of one.
pub fn best_match(query: Str, rows: [Row], roster: Roster) -> Name? {
  if rows.any(row => row.student == query) { return Name.of(query) }
  wanted = unicode.name_key(query)
  if wanted.is_empty() { return none }

  matches = rows.filter_map(row => {
    name = unicode.name_key(row.student)
    seat = roster.tracks.get(row.student)?.seat
    if name == wanted or (seat is some(label) and unicode.name_key(label) == wanted) {
      return (0, row.student)
    }

    name.find_bytes(wanted).map(position => (1 + position, row.student))
  })

  matches.min()?.1
}

pub fn is_new(name: Name, rows: [Row]) -> Bool {
  key = unicode.name_key(name)
  rows.all(row => unicode.name_key(row.student) != key)
}

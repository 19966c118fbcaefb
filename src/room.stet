// Decides when one obstacle deserves an explanation to the whole room.
import ./board { Row }
import ./diagnosis { Obstacle }
import ./groups { Group }

// A group is too large to visit once it has this many students, and one in `share` of those who are
// still working.
const min_students = 4
const share = 4

// After an explanation, the room gets this long to try it.
const time_to_try = 10m

// Students who are being helped count too, since they show how common the obstacle is.
pub fn topic(rows: [Row], explained: Map<Obstacle, Moment>, now: Moment) -> Group? {
  working = rows.count(row => row.condition != :finished and row.standing is not :left)
  struggling = rows.filter(row => row.is_stuck() or row.hand is not none)
  common = groups.among(struggling).filter(group => {
    is_trying = explained.get(group.obstacle) is some(at) and (now - at).abs() < time_to_try
    group.students.size >= max(min_students, working.ceil_div(share)) and not is_trying
  })

  common.min_by(group => -group.students.size)
}

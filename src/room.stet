// Decides when one obstacle deserves an explanation to the whole room.
import ./diagnosis { Obstacle }
import ./groups { Group }
import ./row { Row }

// A group is too large to visit once it has this many students, and one in `share` of those who are
// still working.
const min_students = 4
const share = 4

// After an explanation, the room gets this long to try it.
const time_to_try = 10m

// Students who are being helped count too, since they show how common the obstacle is.
pub fn topic(rows: [Row], explained: Map<Obstacle, Moment>, now: Moment) -> Group? {
  // **There's a topic just when an obstacle deserves one,** and it's the most common of those.
  claim (result is not none)
    == any obstacle: Obstacle { deserves_explaining(obstacle, rows, explained, now) }
  claim if result is some(chosen) {
    deserves_explaining(chosen.obstacle, rows, explained, now)
      and chosen.students.size == held_up_by(chosen.obstacle, rows)
  }

  claim if result is some(chosen) {
    every other: Obstacle {
      if deserves_explaining(other, rows, explained, now) {
        held_up_by(other, rows) <= chosen.students.size
      }
    }
  }

  working = rows.count(row => {
    row.condition != :finished and row.standing is not :left and not row.is_absent()
  })

  struggling = rows.filter(row => row.is_stuck() or row.hand is not none)
  prove every obstacle: Obstacle {
    groups.how_many(struggling, obstacle) == held_up_by(obstacle, rows)
  }

  common = groups.among(struggling).filter(group => {
    is_trying = explained.get(group.obstacle) is some(at) and (now - at).abs() < time_to_try
    group.students.size >= max(min_students, working.ceil_div(share)) and not is_trying
  })

  // Without this step, the proof takes a long search.
  prove every group in common { deserves_explaining(group.obstacle, rows, explained, now) }

  common.min_by(group => -group.students.size)
}

spec fn held_up_by(obstacle: Obstacle, rows: [Row]) -> Int {
  rows.count(row => {
    is_stuck = row.standing is not :left and row.condition is some(:circling | :stalled | :silent)
    row.obstacle == obstacle and (is_stuck or row.hand is not none)
  })
}

spec fn deserves_explaining(
  obstacle: Obstacle,
  rows: [Row],
  explained: Map<Obstacle, Moment>,
  now: Moment,
) -> Bool {
  working = rows.count(row => {
    is_here = row.condition is not none or row.hand is not none or row.standing is :being_helped(_)
    is_here and row.condition != :finished and row.standing is not :left
  })

  held_up_by(obstacle, rows) >= 4
    and 4 * held_up_by(obstacle, rows) >= working
    and (not explained.has(obstacle) or (now - explained[obstacle]).abs() >= 10m)
}

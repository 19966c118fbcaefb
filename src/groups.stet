// Finds the students who have the same obstacle.
import ./diagnosis { Obstacle }
import ./report { Name }
import ./row { Row }

pub data Group { obstacle: Obstacle, students: List<Name> }

pub spec fn how_many(rows: [Row], obstacle: Obstacle) -> Int {
  rows.count(row => row.obstacle == obstacle)
}

// Whether the group has all who have its obstacle, and is no larger than that.
pub spec fn is_complete(group: Group, rows: [Row]) -> Bool {
  group.students.size == how_many(rows, group.obstacle) and every row in rows {
    row.obstacle != group.obstacle or group.students.has(row.student)
  }
}

// The students among `rows` who have this obstacle, in their order there.
pub fn sharing(rows: [Row], obstacle: Obstacle) -> Group {
  claim result.obstacle == obstacle
  claim every student in result.students {
    rows.any(row => row.student == student and row.obstacle == obstacle)
  }

  claim is_complete(result, rows)

  Group { obstacle, students: rows.filter(row => row.obstacle == obstacle).map(row => row.student) }
}

// The groups of two or more, with that of the earliest row first.
pub fn among(rows: [Row]) -> List<Group> {
  // A group has only students who were offered, and they all have its obstacle.
  claim every group in result {
    every student in group.students {
      rows.any(row => row.student == student and row.obstacle == group.obstacle)
    }
  }

  // **Every obstacle that two share has one group,** and nobody who has it is left out.
  claim every obstacle: Obstacle {
    result.any(group => group.obstacle == obstacle) == (how_many(rows, obstacle) >= 2)
  }

  claim every group in result { is_complete(group, rows) }
  claim every i in 0..result.size {
    every j in 0..i { result[j].obstacle != result[i].obstacle }
  }

  shared_obstacles(rows).map(obstacle => sharing(rows, obstacle))
}

fn shared_obstacles(rows: [Row]) -> List<Obstacle> {
  claim every obstacle: Obstacle { result.has(obstacle) == (how_many(rows, obstacle) >= 2) }
  claim every i in 0..result.size {
    every j in 0..i { result[j] != result[i] }
  }

  obstacles = Set.of(rows.filter_map(row => row.obstacle)).keys()
  obstacles.filter(obstacle => rows.count(row => row.obstacle == obstacle) >= 2)
}

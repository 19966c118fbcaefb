// Finds the students who have the same difficulty.
import ./board { Row }
import ./diagnosis { Obstacle }
import ./report { Name }

pub data Group { obstacle: Obstacle, students: List<Name> }

// The students among `rows` who have this obstacle, in their order there.
pub fn sharing(rows: [Row], obstacle: Obstacle) -> Group {
  claim result.obstacle == obstacle
  claim every student in result.students {
    rows.any(row => row.student == student and row.obstacle == obstacle)
  }

  Group { obstacle, students: rows.filter(row => row.obstacle == obstacle).map(row => row.student) }
}

// The groups of two or more, with that of the earliest row first.
pub fn among(rows: [Row]) -> List<Group> {
  // A group has only students who were offered, and they all have its obstacle.
  claim every group in result {
    every student in group.students {
      rows.any(row => row.student == student and row.obstacle == group.obstacle)
    }
  }

  obstacles = Set.of(rows.filter_map(row => row.obstacle)).keys()
  obstacles.map(obstacle => sharing(rows, obstacle)).filter(group => group.students.size >= 2)
}

// Slow and trembling swipes. It isn't a .tests file, since test/large_vocabulary.stet uses it too.

import math { tau }
import nearkeys { Point }

// The same path as a slower finger draws it, with points at most `gap` apart.
pub fn slowed(path: [Point], gap: F64) -> List<Point> {
  var points: List<Point> = [path[0]]
  for at in 1..path.size {
    (start, end) = (path[at - 1], path[at])
    pieces = (start.distance_to(end) / gap).ceil().to_int() else panic("the gap is too small")
    for piece in 1..=pieces { points.push(start.toward(end, F64(piece) / F64(pieces))) }
  }

  points
}

// Moves of this size to the right and to the left.
pub fn sideways(size: F64) -> List<Point> {
  [Point { x: size, y: 0.0 }, Point { x: -size, y: 0.0 }]
}

// Ten moves around a circle.
pub fn circle(radius: F64) -> List<Point> {
  List.filled_by(10, step => {
    angle = tau * F64(step) / 10.0
    Point { x: radius * angle.cos(), y: radius * angle.sin() }
  })
}

// Makes the same moves around one of a path's points, or around all of them, and then goes on.
pub fn trembled(path: [Point], only_at: Int?, moves: [Point], times: Int) -> List<Point> {
  var points = List<Point>()
  for at, point in path {
    points.push(point)
    if (only_at else at) != at { continue }
    for _ in 0..times {
      for move in moves {
        points.push(Point { x: point.x + move.x, y: point.y + move.y })
      }
    }

    points.push(point)
  }

  points
}

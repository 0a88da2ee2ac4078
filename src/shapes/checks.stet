// Reads a caller's floats as coordinates, and refuses those that are out of range.
part of shapes

fn position_of(point: Point) -> Position fails ShapeError {
  Position { x: coordinate_of(point.x), y: coordinate_of(point.y) }
}

fn coordinate_of(float: F64) -> Coordinate fails ShapeError {
  claim never panics
  claim succeeds == (float.abs() <= 4_000_000.0)
  claim if fails reason { reason == :out_of_range }
  claim if succeeds {
    result.value() == grains(float) and (float < 0.0 or result.value() >= 0)
  }

  check_range(float)
  Coordinate.new(float)
}

fn check_range(float: F64) fails ShapeError {
  if not float.abs() <= F64(max_coordinate) { fail :out_of_range }
}

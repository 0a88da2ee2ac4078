// Makes corners from pairs of numbers. The benchmark uses this too, so it isn't a .tests file.
import deckpick { Point, Shape }

pub fn ring(corners: [(F64, F64)]) -> List<Point> { corners.map(((x, y)) => Point { x, y }) }

pub fn polygon(corners: [(F64, F64)]) -> Shape { :polygon(ring(corners)) }

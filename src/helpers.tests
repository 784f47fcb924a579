import ./geometry { Point }
import ./obstacles { Obstacle }

pub fn point(x: Int, y: Int) -> Point { Point { x, y } }

pub fn polygon(outline: [(Int, Int)]) -> Obstacle {
  Obstacle.of(outline.map(((x, y)) => point(x, y))) else panic("the outline isn't convex")
}

pub fn box(left: Int, bottom: Int, right: Int, top: Int) -> Obstacle {
  polygon([(left, bottom), (right, bottom), (right, top), (left, top)])
}

// What the claims mean by a path that can be walked, and by a taut one. This is only geometry: it
// knows nothing of how paths are found.
import ./geometry { Fraction, Leg, Point }
import ./ground { all_corners, is_bend, is_squeezed, lies_clear }
import ./hazards
import ./obstacles { Obstacle }
import ./search { Link }

pub spec type Goal = need(Point) | hazard(List<Point>)

// Whether the path is unbroken from `start` to the goal, enters no obstacle, and slips between no
// two that touch, either along a leg or at a turn.
pub spec fn is_walkable(path: [Link], start: Point, goal: Goal, obstacles: [Obstacle]) -> Bool {
  opaque
  path.size > 0
    and path[0].leg.from == start
    and every link in path {
      link.leg.is_within(link.length) and stays_outside(link.leg, obstacles)
    }
    and every i in 1..path.size { carries_on(path[i - 1].leg, path[i].leg, obstacles) }
    and match goal {
      :need(at) => path[path.size - 1].leg.ends_at(at)
      :hazard(outline) => hazards.is_reached_by(outline, path[path.size - 1].leg)
    }
}

spec fn stays_outside(leg: Leg, obstacles: [Obstacle]) -> Bool {
  every obstacle in obstacles { not obstacle.is_entered_by(leg) } and every t: Fraction {
    not (leg.passes(t) and is_squeezed(leg, leg.position(t), obstacles))
  }
}

spec fn carries_on(leg: Leg, next: Leg, obstacles: [Obstacle]) -> Bool {
  leg.ends_at(next.from)
    and not is_squeezed(leg, next.from.position(), obstacles)
    and not is_squeezed(next, next.from.position(), obstacles)
}

// Whether the path lies as a tether that's pulled tight could: its legs are clear, and it only
// turns at corners. That some shortest walk is always taut is a fact of geometry that isn't proved.
pub spec fn is_taut(path: [Link], start: Point, goal: Goal, obstacles: [Obstacle]) -> Bool {
  opaque
  path.size > 0
    and path[0].leg.from == start
    and every link in path { is_open(link, obstacles) }
    and every i in 1..path.size { turns_at_corner(path[i - 1].leg, path[i].leg, obstacles) }
    and is_last_leg(path[path.size - 1].leg, goal, obstacles)
}

pub spec fn is_open(link: Link, obstacles: [Obstacle]) -> Bool {
  opaque
  link.leg.is_measured_by(link.length) and lies_clear(link.leg, obstacles)
}

pub spec fn turns_at_corner(leg: Leg, next: Leg, obstacles: [Obstacle]) -> Bool {
  is_bend(next.from, obstacles)
    and leg.from != next.from
    and leg.runs_to(next.from)
    and not is_squeezed(leg, next.from.position(), obstacles)
    and not is_squeezed(next, next.from.position(), obstacles)
}

pub spec fn is_last_leg(leg: Leg, goal: Goal, obstacles: [Obstacle]) -> Bool {
  match goal {
    :need(at) => leg.runs_to(at)
    :hazard(outline) => hazards.is_approach(leg, outline, all_corners(obstacles))
  }
}

pub proof fn taut_is_walkable(path: [Link], start: Point, goal: Goal, obstacles: [Obstacle]) {
  require is_taut(path, start, goal, obstacles)
  claim is_walkable(path, start, goal, obstacles)

  prove every link in path {
    link.leg.is_within(link.length) and stays_outside(link.leg, obstacles)
  } by {
    unfold is_open(link, obstacles)
  }

  if goal is :hazard(outline) {
    hazards.approach_reaches(path[path.size - 1].leg, outline, all_corners(obstacles))
  }
}

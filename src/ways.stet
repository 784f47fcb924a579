// What the claims say of the ways from a point to a yard's needs and hazards. Distances are in
// thousandths. Like src/taut.stet, this knows nothing of how paths are found.
import ./geometry { Point }
import ./search { Link, total_cost }
import ./taut { Goal, is_taut, is_walkable }
import ./yard { Yard }

// Whether the puppy can walk to each need, by a path that's no longer than `distance`.
pub spec fn can_walk_to_needs(yard: Yard, start: Point, distance: Int) -> Bool {
  every need in yard.needs {
    any path: List<Link> {
      is_walkable(path, start, :need(need.at), yard.obstacles)
        and total_cost(path, :high) <= distance
    }
  }
}

// Whether a taut path leads to each need, and is no longer than `distance` by its bracket's top.
pub spec fn has_needs_within(yard: Yard, start: Point, distance: Int) -> Bool {
  every need in yard.needs { has_path_within(yard, start, need.at, distance) }
}

pub spec fn has_path_within(yard: Yard, start: Point, end: Point, distance: Int) -> Bool {
  any path: List<Link> {
    is_taut(path, start, :need(end), yard.obstacles) and total_cost(path, :high) <= distance
  }
}

// Whether no taut path to a hazard is shorter than `distance`, even by its bracket's bottom.
pub spec fn has_hazards_beyond(yard: Yard, start: Point, distance: Int) -> Bool {
  every hazard in yard.hazards {
    every path: List<Link> {
      if is_taut(path, start, :hazard(hazard.outline), yard.obstacles) {
        distance <= total_cost(path, :low)
      }
    }
  }
}

pub spec fn is_closed_off(yard: Yard, start: Point, goal: Goal) -> Bool {
  every path: List<Link> { not is_taut(path, start, goal, yard.obstacles) }
}

pub spec fn has_need_closed_off(yard: Yard, start: Point) -> Bool {
  any need in yard.needs { is_closed_off(yard, start, :need(need.at)) }
}

pub spec fn has_no_way_to_hazards(yard: Yard, start: Point) -> Bool {
  every hazard in yard.hazards { is_closed_off(yard, start, :hazard(hazard.outline)) }
}

pub spec fn is_nearest_hazard(distance: Int?, yard: Yard, start: Point) -> Bool {
  nearest = distance else return has_no_way_to_hazards(yard, start)
  has_hazards_beyond(yard, start, nearest) and not has_hazards_beyond(yard, start, nearest + 1)
}

pub spec fn is_farthest_need(distance: Int, yard: Yard, start: Point) -> Bool {
  has_needs_within(yard, start, distance)
    and (distance == 0 or (distance > 0 and not has_needs_within(yard, start, distance - 1)))
}

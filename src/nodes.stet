// A site's node is its position in the network. The needs come first, then the hazards, the anchors
// and the bends.
part of survey

fn sites_of(yard: Yard) -> List<Site> {
  claim is_laid_out(result, yard)

  corners = ground.corners_of(yard.obstacles)
  yard.needs.map(need => Site.need(need.at))
    + yard.hazards.map(hazard => Site.hazard(Target(hazard.outline, corners)))
    + yard.anchors.map(anchor => Site.mount(anchor.at))
    + ground.bends(yard.obstacles).map(bend => Site.bend(bend))
}

fn need_node(index: Size) -> Size { index }

fn hazard_node(yard: Yard, index: Size) -> Int { yard.needs.size + index }

fn anchor_node(yard: Yard, index: Size) -> Int { goal_count(yard) + index }

// The goals are the needs and the hazards.
fn goal_count(yard: Yard) -> Size { yard.needs.size + yard.hazards.size }

spec fn is_goal_node(yard: Yard, node: Int) -> Bool { 0 <= node < goal_count(yard) }

spec fn goal_at(yard: Yard, node: Int) -> Goal {
  require is_goal_node(yard, node)

  if node < yard.needs.size { return :need(yard.needs[node].at) }
  :hazard(yard.hazards[node - yard.needs.size].outline)
}

spec fn nodes_of_hazards(yard: Yard) -> [Int] {
  claim every node: Int {
    result.has(node) == (yard.needs.size <= node < goal_count(yard))
  }

  nodes = range_list(yard.needs.size, goal_count(yard))
  prove every node in yard.needs.size..goal_count(yard) { nodes[node - yard.needs.size] == node }

  nodes
}

spec fn is_laid_out(sites: [Site], yard: Yard) -> Bool {
  goal_count(yard) + yard.anchors.size <= sites.size
    and every node in 0..goal_count(yard) {
      sites[node].stands_for(goal_at(yard, node), yard.obstacles)
    }
    and every i, anchor in yard.anchors { sites[anchor_node(yard, i)] == :mount(anchor.at) }
    and has_right_bends(sites, yard.obstacles)
}

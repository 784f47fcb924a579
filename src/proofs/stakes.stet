part of stakes

spec fn is_best_of(best: Standing?, spots: [Point], yard: Yard) -> Bool {
  match best {
    some(known) => spots.has(known.at)
      and known.is_true_to(yard)
      and every spot in spots { holds_off(known, spot, yard) }
    none => every spot in spots { has_need_closed_off(yard, spot) }
  }
}

proof fn works_if_tethered(standing: Standing, yard: Yard) {
  require standing.is_true_to(yard)
  claim has_tether(standing.at, yard) == standing.works()
}

proof fn tries_spot(found: Standing?, best: Standing?, spots: [Point], index: Int, yard: Yard) {
  require 0 <= index < spots.size, is_best_of(best, spots[..index], yard)
  require match found {
    some(standing) => standing.at == spots[index] and standing.is_true_to(yard)
    none => has_need_closed_off(yard, spots[index])
  }

  claim has_tether(spots[index], yard) == (found is some(standing) and standing.works())
  claim is_best_of(
    if found is some(standing) and not (best is some(known) and not standing.comes_before(known)) {
      found
    } else {
      best
    },
    spots[..index + 1],
    yard,
  )

  if found is some(standing) {
    works_if_tethered(standing, yard)
    prove every other: Standing {
      if other.at == standing.at and other.is_true_to(yard) { other == standing }
    }
  }
}

proof fn pick_works(finding: Finding, lawn: Lawn, spot: Point, yard: Yard) {
  require finding.is_true_to(lawn, yard), lawn.spots.has(spot), has_tether(spot, yard)
  claim finding.pick is some(pick) and any length: Int { advice.works(pick, yard.reach, length) }

  unfold finding.is_true_to(lawn, yard)
  if finding.pick is some(pick) {
    prove every length: Int {
      if is_long_enough(length, pick.at, yard)
          and has_hazards_beyond(yard, pick.at, (length + yard.reach) * per_unit + 1) {
        advice.works(pick, yard.reach, length)
      }
    }
  }
}

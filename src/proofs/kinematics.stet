// The product of a pose's denominators makes every number in it whole.
part of kinematics

// The joints' positions, and then the points' positions, forces and torques.
spec fn triples(pose: Pose) -> [Triple] {
  pose.placements.map(placement => placement.position)
    + pose.sites.map(site => site.position)
    + pose.sites.map(site => site.force)
    + pose.sites.map(site => site.torque)
}

// The product of a triple's denominators, apart from that of the part `skipped`.
spec fn own_denominators(triple: [Fraction], skipped: Int) -> Int {
  require triple.size == 3
  claim result > 0

  (if skipped == 0 { 1 } else { triple[0].denominator.value() })
    * (if skipped == 1 { 1 } else { triple[1].denominator.value() })
    * (if skipped == 2 { 1 } else { triple[2].denominator.value() })
}

spec fn other_denominators(all: [Triple], index: Int, part: Int) -> Int {
  claim result > 0

  last = all.last() else return 1
  skipped = if index == all.size - 1 { part } else { -1 }
  other_denominators(all[..all.size - 1], index, part) * own_denominators(last, skipped)
}

spec fn denominators(all: [Triple]) -> Int {
  claim result > 0

  last = all.last() else return 1
  denominators(all[..all.size - 1]) * own_denominators(last, -1)
}

proof fn denominator_divides(all: [Triple], index: Int, part: Int) {
  require index >= 0, 0 <= part < 3
  claim denominators(all)
    == other_denominators(all, index, part)
      * (if index < all.size { all[index][part].denominator.value() } else { 1 })

  if all.size > 0 { denominator_divides(all[..all.size - 1], index, part) }
}

spec fn in_small_units(pose: Pose, index: Int, part: Int) -> Int {
  opaque

  require 0 <= index < triples(pose).size, 0 <= part < 3
  claim triples(pose)[index][part].is_ratio(result, scale(pose)) by {
    denominator_divides(triples(pose), index, part)
    unfold scale(pose)
  }

  triples(pose)[index][part].numerator.value() * other_denominators(triples(pose), index, part)
}

spec fn small_vector(pose: Pose, index: Int) -> Vector {
  require 0 <= index < triples(pose).size
  claim result.stands_for(triples(pose)[index], scale(pose))

  Vector {
    x: in_small_units(pose, index, 0),
    y: in_small_units(pose, index, 1),
    z: in_small_units(pose, index, 2),
  }
}

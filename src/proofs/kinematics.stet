// The product of a pose's denominators makes every coordinate whole.
part of kinematics

// The product of a position's denominators, apart from that of the coordinate `skipped`.
spec fn own_denominators(position: [Fraction], skipped: Int) -> Int {
  require position.size == 3
  claim result > 0

  (if skipped == 0 { 1 } else { position[0].denominator.value() })
    * (if skipped == 1 { 1 } else { position[1].denominator.value() })
    * (if skipped == 2 { 1 } else { position[2].denominator.value() })
}

spec fn other_denominators(placements: [Placement], joint: Int, part: Int) -> Int {
  claim result > 0

  last = placements.last() else return 1
  skipped = if joint == placements.size - 1 { part } else { -1 }
  other_denominators(placements[..placements.size - 1], joint, part)
    * own_denominators(last.position, skipped)
}

spec fn denominators(placements: [Placement]) -> Int {
  claim result > 0

  last = placements.last() else return 1
  denominators(placements[..placements.size - 1]) * own_denominators(last.position, -1)
}

proof fn denominator_divides(placements: [Placement], joint: Int, part: Int) {
  require joint >= 0, 0 <= part < 3
  claim denominators(placements)
    == other_denominators(placements, joint, part)
      * (if joint < placements.size {
        placements[joint].position[part].denominator.value()
      } else {
        1
      })

  if placements.size > 0 {
    denominator_divides(placements[..placements.size - 1], joint, part)
  }
}

// Carries what's proved of the equations over to the mechanism.
part of analysis

proof fn redundant_means_enforced(
  number: Int,
  equations: [Equation],
  closed_loops: [Loop],
  mechanism: Mechanism,
  pose: Pose,
) {
  require 0 <= number < 6 * closed_loops.size
  require velocity.are_equations_of(equations, closed_loops, mechanism, pose)
  claim freedoms.follows_from_earlier(equations, number)
    == is_enforced_already(number, closed_loops, mechanism, pose)

  prove every rates: Trial {
    every other in 0..6 * closed_loops.size {
      satisfies(rates, equations[other]) == meets(rates, other, closed_loops, mechanism, pose)
    }
  }
}

// Writes the velocity equations of a closed loop.
//
// A joint's rate is its speed divided by the length of its axis, which keeps the equations
// rational.
import ./elimination { Equation }
import ./fraction { Fraction }
import ./integers
import ./loops { Loop, Step }
import ./mechanism { Kind, Mechanism, Placement, Pose }

// The six ways that one link can move against another. Going around a loop, the joints' motions
// have to add up to nothing in each. A shift is the velocity of the point that's at the origin.
pub table Direction | label: Str {
  turn_x            | "turn x"
  turn_y            | "turn y"
  turn_z            | "turn z"
  shift_x           | "shift x"
  shift_y           | "shift y"
  shift_z           | "shift z"
}

// How fast a joint with a rate of 1 moves its second link in each Direction.
fn twist(kind: Kind, placement: Placement) -> List<Fraction> {
  axis = placement.axis.map(part => Fraction.whole(part))
  match kind {
    :hinge => axis + moment(placement)
    :slider => List.filled(3, Fraction.zero()) + axis
  }
}

// The cross product of the position and the axis.
fn moment(placement: Placement) -> List<Fraction> {
  Placement { position, axis } = placement
  [(1, 2), (2, 0), (0, 1)].map(
    ((i, j)) => position[i].times(axis[j]).sub(position[j].times(axis[i]))
  )
}

// Returns an equation for each Direction, in order.
fn loop_equations(mechanism: Mechanism, pose: Pose, steps: [Step]) -> List<Equation> {
  twists = steps.map(step => {
    forward = twist(mechanism.joints[step.joint].kind, pose.placements[step.joint])
    if step.is_forward { forward } else { forward.map(part => part.neg()) }
  })

  Direction.all.map(direction => {
    coefficients = fraction.whole_ratios(twists.map(parts => parts[Int(direction)]))
    var equation = List.filled(mechanism.joints.size, integers.zero())
    for index, step in steps { equation[step.joint] = coefficients[index] }
    equation
  })
}

// The equations of every loop, one loop after another.
pub fn equations(mechanism: Mechanism, closed_loops: [Loop], pose: Pose) -> List<Equation> {
  closed_loops.flat_map(steps => loop_equations(mechanism, pose, steps))
}

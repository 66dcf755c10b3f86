// Works out how a mechanism can move at one pose, and whether its motors control it.
import ./echelon { Echelon }
import ./elimination { Equation, Rates, System, Trial, as_trial, entry, satisfies, satisfies_all }
import ./mechanism { Joint }
import ./rehearsal

// Each independent motion is led by a joint that's still in all the others. It's driven if that
// joint is a motor. Otherwise every motor is still in it, so it's left when the motors are held.
pub data Motion { lead: Size, is_driven: Bool, rates: Rates }

pub data Freedoms {
  motions: List<Motion>,     // the driven ones first, and otherwise in the order of their leads
  is_redundant: List<Bool>,  // for each loop equation, whether it follows from those before it
}

pub fn Freedoms.is_controlled(self) -> Bool { @motions.all(motion => motion.is_driven) }

spec fn stops_joints(rates: Trial, latched: [Size]) -> Bool {
  every joint in latched { rates.at(joint) == 0 }
}

spec fn is_allowed(rates: Trial, equations: [Equation], latched: [Size]) -> Bool {
  satisfies_all(rates, equations) and stops_joints(rates, latched)
}

pub spec fn is_still(rates: Trial, joints: [Joint]) -> Bool {
  every index in 0..joints.size { rates.at(index) == 0 }
}

pub spec fn holds_motors(rates: Trial, joints: [Joint]) -> Bool {
  every index, joint in joints { not joint.is_motor or rates.at(index) == 0 }
}

// Whatever satisfies the equations before this one satisfies it too.
pub spec fn follows_from_earlier(equations: [Equation], index: Int) -> Bool {
  0 <= index < equations.size and every rates: Trial {
    if satisfies_all(rates, equations[..index]) { satisfies(rates, equations[index]) }
  }
}

spec fn is_real(motion: Motion, joints: [Joint], equations: [Equation], latched: [Size]) -> Bool {
  motion.rates.size == joints.size
    and is_allowed(as_trial(motion.rates), equations, latched)
    and entry(motion.rates, motion.lead) > 0
}

pub spec fn stops_leads(rates: Trial, motions: [Motion]) -> Bool {
  every motion in motions { rates.at(motion.lead) == 0 }
}

pub spec fn are_independent(motions: [Motion]) -> Bool {
  every i, one in motions {
    every j, other in motions { i == j or entry(one.rates, other.lead) == 0 }
  }
}

// Finds the motions that satisfy the loops' equations, and leave the latched joints still.
//
// It eliminates three times, since no one order of the equations suits both of its jobs. Redundancy
// has to be judged in the order that they're written. But solving in that order can work against
// the flow of motion from the leads, and make numbers far longer than any in the answer.
// 1. rehearsal.stet solves them modulo a prime, to see which way motion flows. That decides the
//    order of the exact work, and so its time, but no answer.
// 2. An Echelon takes them as they're written, and decides which are redundant. It hands on the
//    others in the order of that flow.
// 3. A System solves those, and then stops the latched joints. It decides which joints lead the
//    motions, and every rate. Latches come only here, so they never make an equation redundant.
pub fn solve(joints: [Joint], equations: [Equation], latched: [Size]) -> Freedoms {
  require every joint in latched { joint < joints.size }

  // Every motion satisfies every equation exactly, moves no latched joint, and moves its lead.
  claim every motion in result.motions { is_real(motion, joints, equations, latched) }

  // If the pose is called controlled, holding the motors stops every joint.
  claim if result.is_controlled() {
    every rates: Trial {
      if is_allowed(rates, equations, latched) and holds_motors(rates, joints) {
        is_still(rates, joints)
      }
    }
  }

  // Otherwise a motion that isn't driven shows why, since no such motion moves a motor.
  claim every motion in result.motions {
    motion.is_driven or holds_motors(as_trial(motion.rates), joints)
  }

  claim every motion in result.motions {
    motion.lead < joints.size and motion.is_driven == joints[motion.lead].is_motor
  }

  // No motion is a combination of the others, since each is alone in moving its lead.
  claim are_independent(result.motions)

  // None is missing. Take any solution, subtract the combination of these motions that has the same
  // rates at the leads, and nothing is left.
  claim every rates: Trial {
    if is_allowed(rates, equations, latched) and stops_leads(rates, result.motions) {
      is_still(rates, joints)
    }
  }

  // An equation is called redundant exactly when it follows from those before it. So all of them
  // could be dropped at once, and no new motion would appear.
  claim result.is_redundant.size == equations.size
  claim every index, flag in result.is_redundant { flag == follows_from_earlier(equations, index) }

  is_motor = joints.map(joint => joint.is_motor)
  widths = rehearsal.widths(equations, is_motor)
  var (system, is_redundant) = solve_loops(equations, widths, is_motor)
  add_latches(edit system, latched, widths)

  motions = leads(system).map(lead => {
    Motion { lead, is_driven: is_motor[lead], rates: system.solution(lead) }
  })

  prove every rates: Trial {
    if system.allows(rates) and stops_leads(rates, motions) { is_still(rates, joints) }
  } by {
    if system.allows(rates) and stops_leads(rates, motions) { system.free_joints_decide(rates) }
  }

  Freedoms { motions, is_redundant }
}

// Every free joint leads one motion, which is why none is missing. The motors come first.
fn leads(system: System) -> List<Size> {
  claim every joint: Size {
    result.has(joint) == (joint < system.is_motor.size and system.is_free(joint))
  }

  claim every i in 0..result.size {
    every j in 0..i { result[j] != result[i] }
  }

  List
    .filled_by(system.is_motor.size, joint => Size(joint))
    .filter(joint => system.is_free(joint))
    .sorted_by(joint => not system.is_motor[joint])
}

// Returns the solved System, and the Echelon's judgment of whether each equation is redundant.
fn solve_loops(equations: [Equation], widths: [Size], is_motor: [Bool]) -> (System, List<Bool>) {
  claim result.0.is_motor == is_motor and result.1.size == equations.size
  claim every rates: Trial { result.0.allows(rates) == satisfies_all(rates, equations) }
  claim every index, flag in result.1 { flag == follows_from_earlier(equations, index) }

  var kept = Echelon(widths), is_redundant = List<Bool>()
  for index, equation in equations {
    invariant every rates: Trial {
      kept.allows(rates) == satisfies_all(rates, equations[..index])
    }

    // What's kept stands for the equations so far, so one that's turned down follows from those.
    invariant every earlier, flag in is_redundant {
      flag == follows_from_earlier(equations, earlier)
    }

    is_redundant.push(not kept.add(equation))
  }

  (System.of(kept.into_equations(), is_motor), is_redundant)
}

// Those nearest the leads come first. They're quick to add, and leave less for the others to stop.
fn add_latches(edit system: System, latched: [Size], widths: [Size]) {
  claim system.is_motor == old system.is_motor
  claim every rates: Trial {
    system.allows(rates) == ((old system).allows(rates) and stops_joints(rates, latched))
  }

  order = latched.sorted_by(joint => widths[joint])
  for done, joint in order {
    invariant every rates: Trial {
      system.allows(rates) == ((old system).allows(rates) and stops_joints(rates, order[..done]))
    }

    system.stop(joint)
  }
}

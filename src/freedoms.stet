// Works out how a mechanism can move at one pose, and whether its motors control it.
import ./elimination { Equation, Rates, System }
import ./mechanism { Joint }

// Each independent motion is led by a joint that's still in all the others.
pub data Motion { lead: Size, rates: Rates }

pub data Freedoms {
  driven: List<Motion>,      // the independent motions that a motor leads
  held: List<Motion>,        // the rest of them, in which every motor is still
  is_redundant: List<Bool>,  // for each equation, whether it follows from those before it
}

pub fn Freedoms.is_controlled(self) -> Bool { @held.is_empty() }

pub fn Freedoms.motions(self) -> List<Motion> { @driven + @held }

pub fn solve(joints: [Joint], equations: [Equation]) -> Freedoms {
  var system = System(joints.map(joint => joint.is_motor)), is_redundant = List<Bool>()
  for equation in equations { is_redundant.push(not system.add(equation)) }

  var driven = List<Motion>(), held = List<Motion>()
  for lead, joint in joints {
    if not system.is_free(lead) { continue }
    motion = Motion { lead, rates: system.solution(lead) }
    if joint.is_motor { driven.push(motion) } else { held.push(motion) }
  }

  Freedoms { driven, held, is_redundant }
}

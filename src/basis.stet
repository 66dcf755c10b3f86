// Why a point's velocity, or a power, that's zero in each independent motion is zero in any motion
// that they make up. Only claims use this.
part proofs/basis

import ./elimination { Trial, as_trial, entry }
import ./freedoms { Motion, are_independent, holds_motors, is_still, stops_leads }
import ./kinematics { Efforts, Loading, Movement, State, Vector, Velocity, is_possible }
import ./mechanism { Joint, Mechanism, Pose }
import ./velocity { Direction, part_of }

pub spec fn is_led_by_motor(motion: Motion, mechanism: Mechanism) -> Bool {
  mechanism.joints.get(motion.lead) is some(joint) and joint.is_motor
}

// The motions are possible, independent and complete. Those that a motor leads are marked as
// driven, and the others move no motor.
pub spec fn is_basis(motions: [Motion], mechanism: Mechanism, pose: Pose) -> Bool {
  (every motion in motions {
    motion.lead < mechanism.joints.size
      and motion.is_driven == is_led_by_motor(motion, mechanism)
      and entry(motion.rates, motion.lead) > 0
      and is_possible(as_trial(motion.rates), mechanism, pose)
      and (is_led_by_motor(motion, mechanism)
        or holds_motors(as_trial(motion.rates), mechanism.joints))
  })
    and are_independent(motions)
    and every rates: Trial {
      if is_possible(rates, mechanism, pose) and stops_leads(rates, motions) {
        is_still(rates, mechanism.joints)
      }
    }
}

// A quantity that adds up when motions do.
pub spec type Gauge = point_part(Int, Direction) | net_power(Efforts)

pub spec fn Gauge.read(self, state: State, mechanism: Mechanism, pose: Pose) -> Int {
  match self {
    :point_part(point, direction) =>
      part_of(state.movement.of_point(point, mechanism, pose), direction)
    :net_power(efforts) => efforts.net_power(state, mechanism, pose)
  }
}

// It reads zero however the links make this motion.
pub spec fn Gauge.is_zero_in(self, motion: Motion, mechanism: Mechanism, pose: Pose) -> Bool {
  every movement: Movement {
    if movement.has_rates(as_trial(motion.rates), mechanism, pose) {
      @read(State { rates: as_trial(motion.rates), movement }, mechanism, pose) == 0
    }
  }
}

pub spec fn Gauge.is_zero_at_rest(self, mechanism: Mechanism, pose: Pose) -> Bool {
  every state: State {
    if state.is_real(mechanism, pose) and is_still(state.rates, mechanism.joints) {
      @read(state, mechanism, pose) == 0
    }
  }
}

// Takes away each of the first `count` motions, by as much as stops its lead. That doesn't change
// whether the gauge reads zero, and in the end nothing moves.
pub proof fn Gauge.motions_decide(
  self,
  state: State,
  motions: [Motion],
  count: Int,
  mechanism: Mechanism,
  pose: Pose,
) {
  require is_basis(motions, mechanism, pose) and @is_zero_at_rest(mechanism, pose)
  require state.is_real(mechanism, pose) and 0 <= count <= motions.size
  require every index, motion in motions {
    state.rates.at(motion.lead) == 0 or (index < count and @is_zero_in(motion, mechanism, pose))
  }

  claim @read(state, mechanism, pose) == 0
  decreases count

  if count == 0 {
    // Every lead is stopped, so every joint is.
    prove is_still(state.rates, mechanism.joints)
  } else if state.rates.at(motions[count - 1].lead) == 0 {
    @motions_decide(state, motions, count - 1, mechanism, pose)
  } else {
    last = motions[count - 1]
    prove every movement: Movement {
      if movement.has_rates(as_trial(last.rates), mechanism, pose) {
        @read(state, mechanism, pose) == 0
      }
    } by {
      other = State { rates: as_trial(last.rates), movement }
      mix = Mix { one: other.rates.at(last.lead), other: -state.rates.at(last.lead) }
      rest = mix.states(state, other, mechanism)
      mix.is_real(state, other, mechanism, pose)
      @is_linear(mix, state, other, mechanism, pose)
      prove every index, motion in motions {
        rest.rates.at(motion.lead) == 0
          or (index < count - 1 and @is_zero_in(motion, mechanism, pose))
      } by {
        prove index == count - 1 or other.rates.at(motion.lead) == 0
      }

      @motions_decide(rest, motions, count - 1, mechanism, pose)
    }
  }
}

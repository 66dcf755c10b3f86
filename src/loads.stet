// Works out what the motors have to do to balance a pose's loads. In any motion, their power and
// the loads' have to add up to zero.
import big { Integer }
import ./elimination { entry }
import ./fraction { Fraction }
import ./freedoms { Motion }
import ./loops { Step }
import ./mechanism { Mechanism, Pose }
import ./points
import ./speed { Speed }

// Each value is for the motion at that index, when the speed of its lead is 1.
pub type Balance =
  // For each motion that a motor leads, the sum of each motor's effort times its speed.
  | balanced(efforts: Map<Size, Speed>)
  // The loads' power in each held motion where it isn't zero.
  | not_balanced(powers: Map<Size, Speed>)

pub fn balance(mechanism: Mechanism, pose: Pose, motions: [Motion]) -> Balance {
  proved require every motion in motions { entry(motion.rates, motion.lead) > 0 }

  paths = List.filled_by(mechanism.points.size, point => points.path_to(mechanism, point))
  var efforts = Map<Size, Speed>(), powers = Map<Size, Speed>()
  for index, motion in motions {
    power = power_at(mechanism, pose, paths, motion.rates)
    (lead_rate, lead_axis) = (motion.rates[motion.lead], pose.placements[motion.lead].axis)
    if mechanism.joints[motion.lead].is_motor {
      efforts[index] = speed.per_lead(power.neg(), lead_rate, lead_axis)
    } else if not power.is_zero() {
      powers[index] = speed.per_lead(power, lead_rate, lead_axis)
    }
  }

  if powers.is_empty() { :balanced(efforts) } else { :not_balanced(powers) }
}

// The total power of the loads, at these rates.
fn power_at(mechanism: Mechanism, pose: Pose, paths: [List<Step>], rates: [Integer]) -> Fraction {
  proved require every point, path in paths { points.is_path_to(path, point, mechanism) }

  var total = Fraction.zero()
  for point, site in pose.sites {
    parts = points.velocity_of(mechanism, pose, point, paths[point], rates)
    total = total.add(dot(site.torque, parts[..3])).add(dot(site.force, parts[3..]))
  }

  total
}

fn dot(one: [Fraction], other: [Fraction]) -> Fraction {
  one[0].mul(other[0]).add(one[1].mul(other[1])).add(one[2].mul(other[2]))
}

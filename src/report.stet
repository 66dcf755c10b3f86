// Analyzes each pose of a description, and puts the results into words.
import ./freedoms { Freedoms, Motion }
import ./loops { Loop }
import ./mechanism { Description, Joint, Mechanism, Pose }
import ./speed { Speed }
import ./velocity { Direction }

pub fn of(description: Description) -> Text {
  mechanism = description.mechanism
  closed_loops = loops.find(mechanism)
  var text = overview(mechanism, closed_loops)
  for pose in description.poses {
    found = freedoms.solve(mechanism.joints, velocity.equations(mechanism, closed_loops, pose))
    text += "\n{pose_report(mechanism.joints, pose, found)}"
  }

  text
}

fn overview(mechanism: Mechanism, closed_loops: [Loop]) -> Text {
  Mechanism { links, joints } = mechanism
  var text = "Links: {links.size}\nJoints: {joints.size}\n"
  text += "Motors: {listed(joints.filter(joint => joint.is_motor).map(joint => joint.name))}\n"
  text += "Closed loops: {closed_loops.size}\n"
  for index, steps in closed_loops {
    text += "  Loop {index + 1}: {listed(steps.map(step => joints[step.joint].name))}\n"
  }

  // Each link but the ground has six freedoms, and each joint takes five away.
  text += "Freedoms by counting joints: {6 * (links.size - 1) - 5 * joints.size}\n"
  text + "Speeds are in radians for a hinge and in lengths for a slider, per unit of time.\n"
}

fn listed(items: [Text]) -> Text {
  if items.is_empty() { "none" } else { items.join(", ") }
}

// A motion as it's printed. It has the speed of each joint that moves, when the lead's is 1.
type Speeds { lead: Joint, by_joint: Map<Text, Speed> }

fn speeds_in(motion: Motion, joints: [Joint], pose: Pose) -> Speeds {
  lead_rate = motion.rates[motion.lead]
  lead_axis = pose.placements[motion.lead].axis
  var by_joint = Map<Text, Speed>()
  for index, rate in motion.rates {
    if rate.is_zero() { continue }
    axis = pose.placements[index].axis
    by_joint[joints[index].name] = speed.relative(rate, axis, lead_rate, lead_axis)
  }

  Speeds { lead: joints[motion.lead], by_joint }
}

fn pose_report(joints: [Joint], pose: Pose, found: Freedoms) -> Text {
  motions = found.motions().map(motion => speeds_in(motion, joints, pose))
  sections = [
    verdict(pose, found),
    independent_motions(motions),
    joint_speeds(joints, motions),
    held_motions(motions),
    redundant_constraints(found.is_redundant),
  ]

  sections.join("\n")
}

const caveat = "These results apply to this pose alone, with no promise about travel beyond it."

fn verdict(pose: Pose, found: Freedoms) -> Text {
  (word, reason) = if not found.is_controlled() {
    ("NOT CONTROLLED", "Holding the motors doesn't stop every joint.")
  } else if found.driven.is_empty() {
    ("controlled, but locked", "No joint can move, whatever the motors do.")
  } else {
    ("controlled", "Holding the motors stops every joint.")
  }

  "Pose {pose.name}: {word}\n  {reason}\n  {caveat}\n"
}

fn independent_motions(motions: [Speeds]) -> Text {
  var text = "  Independent motions: {motions.size}\n"
  for index, motion in motions {
    leader = if motion.lead.is_motor { "motor" } else { "the unpowered joint" }
    text += "    Motion {index + 1}, led by {leader} {motion.lead.name}\n"
    for name, value in motion.by_joint {
      rounded = if value.is_whole() { "" } else { "  (about {value.rounded()})" }
      text += "      {name} = {value}{rounded}\n"
    }
  }

  text
}

fn joint_speeds(joints: [Joint], motions: [Speeds]) -> Text {
  lines = joints.map(joint => "    {joint_speed(joint, motions)}\n")
  "  Speeds relative to the motors:\n{lines.join("")}"
}

// Every motion is a sum of the independent ones, each scaled by the speed of the joint that leads
// it.
fn joint_speed(joint: Joint, motions: [Speeds]) -> Text {
  var formula = "", is_loose = false
  for motion in motions {
    value = motion.by_joint.get(joint.name) else continue
    if motion.lead.name == joint.name {
      role = if joint.is_motor { "a motor" } else { "not set by the motors" }
      return "{joint.name} is {role}"
    }

    formula += term(value, motion.lead.name, is_first: formula.is_empty())
    if not motion.lead.is_motor { is_loose = true }
  }

  remark = speed_remark(joint.is_motor, not formula.is_empty(), is_loose)
  "{joint.name} = {if formula.is_empty() { "0" } else { formula }}{remark}"
}

fn term(value: Speed, name: Str, is_first: Bool) -> Text {
  size = "{value.abs()}"
  product = if size == "1" { "{name}" } else { "{size}*{name}" }
  sign = if value.is_negative() { "-" } else { "+" }
  if not is_first { " {sign} {product}" } else { "{sign.trim_prefix("+")}{product}" }
}

table speed_remark(is_motor: Bool, can_move: Bool, is_loose: Bool) -> Str {
  true  | false | _     => "  (a motor that can't move)"
  true  | true  | _     => "  (a motor that has to keep in step)"
  false | _     | true  => "  (not set by the motors)"
  false | _     | false => ""
}

fn held_motions(motions: [Speeds]) -> Text {
  var lines = List<Text>()
  for index, motion in motions {
    if motion.lead.is_motor { continue }
    lines.push("    Motion {index + 1}, which moves {listed(motion.by_joint.keys())}\n")
  }

  "  Motions left when the motors are held: {lines.size}\n{lines.join("")}"
}

// These account for the whole gap between the count of joints and the number of motions.
fn redundant_constraints(is_redundant: [Bool]) -> Text {
  var text = "  Redundant constraints: {is_redundant.count(flag => flag)}\n"
  for index, flags in is_redundant.chunks(Direction.all.size).list() {
    directions = Direction.all.filter(direction => flags[Int(direction)])
    if directions.is_empty() { continue }
    text += "    Loop {index + 1}: {listed(directions.map(direction => "{direction.label}"))}\n"
  }

  text
}

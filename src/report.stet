// Analyzes each pose of a description, and puts the results into words.
import ./analysis { Analysis, ScaledMotion, Verdict }
import ./loads { Balance }
import ./loops { Loop }
import ./mechanism { Description, Joint, Mechanism, Pose }
import ./points { Track }
import ./quantity { Quantity }
import ./velocity { Direction }

pub fn of(description: Description) -> Text {
  // Each pose has its own section, in order, and no other pose has any part in it.
  claim if loops.find(description.mechanism) returns found_loops {
    result
      == overview(description.mechanism, found_loops) + description.poses.flat_map(
        pose => pose_section(description.mechanism, found_loops, pose).bytes
      )
  }

  mechanism = description.mechanism
  closed_loops = loops.find(mechanism)
  var text = overview(mechanism, closed_loops)
  for pose in description.poses { text += pose_section(mechanism, closed_loops, pose) }
  text
}

fn overview(mechanism: Mechanism, closed_loops: [Loop]) -> Text {
  Mechanism { links, joints, .. } = mechanism
  var text = "Links: {links.size}\nJoints: {joints.size}\n"
  text += "Motors: {listed(joints.filter(joint => joint.is_motor).map(joint => joint.name))}\n"
  text += "Closed loops: {closed_loops.size}\n"
  for index, steps in closed_loops {
    text += "  Loop {index + 1}: {listed(steps.map(step => joints[step.joint].name))}\n"
  }

  // Each link but the ground has six freedoms, and each joint takes five away.
  text += "Freedoms by counting joints: {6 * (links.size - 1) - 5 * joints.size}\n"
  text + "Speeds are in radians for a hinge and in lengths for a slider, per unit of time.\n"
}

fn listed(items: [Text]) -> Text {
  if items.is_empty() { "none" } else { items.join(", ") }
}

fn pose_section(mechanism: Mechanism, closed_loops: [Loop], pose: Pose) -> Text {
  proved require loops.are_loops_of(closed_loops, mechanism)

  // It opens with the verdict that the analysis gave, the latches and then the motions.
  claim if analysis.of(mechanism, closed_loops, pose) returns given {
    result.starts_with(
      "\n{verdict(pose.name, given.verdict)}{latched_line(mechanism.joints, pose)}".bytes
        + "\n{independent_motions(mechanism.joints, given.motions)}\n".bytes
    )
  }

  // It ends with what the analysis gave for the points and then the loads.
  claim if analysis.of(mechanism, closed_loops, pose) returns given {
    result.ends_with(
      point_tracks(mechanism, given.tracks).bytes + load_balance(mechanism.joints, given).bytes
    )
  }

  joints = mechanism.joints
  found = analysis.of(mechanism, closed_loops, pose)
  "\n{verdict(pose.name, found.verdict)}{latched_line(joints, pose)}"
    + "\n{independent_motions(joints, found.motions)}"
    + "\n{joint_speeds(joints, found.motions)}"
    + "\n{held_motions(joints, found.motions)}"
    + "\n{redundant_constraints(found.redundant)}"
    + point_tracks(mechanism, found.tracks)
    + load_balance(joints, found)
}

const caveat = "These results apply to this pose alone, with no promise about travel beyond it."

fn verdict(name: Str, found: Verdict) -> Text {
  claim result.starts_with(match found {
    :not_controlled => "Pose {name}: NOT CONTROLLED\n"
    :locked => "Pose {name}: controlled, but locked\n"
    :controlled => "Pose {name}: controlled\n"
  })

  claim result.ends_with("this pose alone, with no promise about travel beyond it.\n")

  (word, reason) = match found {
    :not_controlled => ("NOT CONTROLLED", "Holding the motors doesn't stop every joint.")
    :locked => ("controlled, but locked", "No joint can move, whatever the motors do.")
    :controlled => ("controlled", "Holding the motors stops every joint.")
  }

  "Pose {name}: {word}\n  {reason}\n  {caveat}\n"
}

fn latched_line(joints: [Joint], pose: Pose) -> Text {
  // A pose with no latch gets no line.
  claim result.is_empty() == not pose.placements.any(placement => placement.is_latched)

  names = pose.latched_joints().map(joint => joints[joint].name)
  if names.is_empty() { "" } else { "  Latched: {listed(names)}\n" }
}

fn independent_motions(joints: [Joint], motions: [ScaledMotion]) -> Text {
  // Each motion is printed once, under its own number.
  claim result
    == "  Independent motions: {motions.size}\n".bytes + range_list(0, motions.size)
      .flat_map(index => motion_lines(joints, index + 1, motions[index]).bytes)

  var text = "  Independent motions: {motions.size}\n"
  for index, motion in motions { text += motion_lines(joints, index + 1, motion) }
  text
}

fn motion_lines(joints: [Joint], number: Int, motion: ScaledMotion) -> Text {
  // There's a line for each joint that moves, with its own name and its own speed.
  claim result
    == motion_heading(joints, number, motion).bytes + motion.speeds.entry_list()
      .flat_map(entry => quantity_line(joints[entry.key].name, entry.value).bytes)

  var text = motion_heading(joints, number, motion)
  for joint, value in motion.speeds { text += quantity_line(joints[joint].name, value) }
  text
}

fn motion_heading(joints: [Joint], number: Int, motion: ScaledMotion) -> Text {
  leader = if motion.is_driven { "motor" } else { "the unpowered joint" }
  "    Motion {number}, led by {leader} {joints[motion.lead].name}\n"
}

fn quantity_line(name: Str, value: Quantity, indent: Str = "      ") -> Text {
  // The value is written exactly. A rounded figure only ever comes after it.
  spec exact = "{indent}{name} = ".bytes + value.spelling()
  claim result == exact + "\n" or result.starts_with(exact + "  (about ")

  rounded = if value.is_whole() { "" } else { "  (about {value.rounded()})" }
  "{indent}{name} = {value}{rounded}\n"
}

fn joint_speeds(joints: [Joint], motions: [ScaledMotion]) -> Text {
  lines = List.filled_by(joints.size, index => "    {joint_speed(joints, index, motions)}\n")
  "  Speeds relative to the motors:\n{lines.join("")}"
}

// Every motion is a sum of the independent ones, each scaled by the speed of the joint that leads
// it.
fn joint_speed(joints: [Joint], index: Size, motions: [ScaledMotion]) -> Text {
  joint = joints[index]
  var formula = "", is_loose = false
  for motion in motions {
    value = motion.speeds.get(index) else continue
    if motion.lead == index {
      role = if motion.is_driven { "a motor" } else { "not set by the motors" }
      return "{joint.name} is {role}"
    }

    formula += term(value, joints[motion.lead].name, is_first: formula.is_empty())
    if not motion.is_driven { is_loose = true }
  }

  remark = speed_remark(joint.is_motor, not formula.is_empty(), is_loose)
  "{joint.name} = {if formula.is_empty() { "0" } else { formula }}{remark}"
}

fn term(value: Quantity, name: Str, is_first: Bool) -> Text {
  size = "{value.abs()}"
  product = if size == "1" { "{name}" } else { "{size}*{name}" }
  sign = if value.is_negative() { "-" } else { "+" }
  if not is_first { " {sign} {product}" } else { "{sign.trim_prefix("+")}{product}" }
}

table speed_remark(is_motor: Bool, can_move: Bool, is_loose: Bool) -> Str {
  true  | false | _     => "  (a motor that can't move)"
  true  | true  | _     => "  (a motor that has to keep in step)"
  false | _     | true  => "  (not set by the motors)"
  false | _     | false => ""
}

fn held_motions(joints: [Joint], motions: [ScaledMotion]) -> Text {
  var lines = List<Text>()
  for index, motion in motions {
    if motion.is_driven { continue }
    moving = motion.speeds.map((joint, _) => joints[joint].name)
    lines.push("    Motion {index + 1}, which moves {listed(moving)}\n")
  }

  "  Motions left when the motors are held: {lines.size}\n{lines.join("")}"
}

// These account for the whole gap between the count of joints and the number of motions.
fn redundant_constraints(by_loop: [List<Direction>]) -> Text {
  var text = "  Redundant constraints: {by_loop.sum(directions => directions.size)}\n"
  for index, directions in by_loop {
    if directions.is_empty() { continue }
    text += "    Loop {index + 1}: {listed(directions.map(direction => "{direction.label}"))}\n"
  }

  text
}

fn point_tracks(mechanism: Mechanism, tracks: [Track]) -> Text {
  // Each point's track is printed once, under its own name.
  claim if tracks.is_empty() {
    result.is_empty()
  } else {
    result.ends_with(
      range_list(0, tracks.size)
        .flat_map(index => track_lines(mechanism.points[index].name, tracks[index]).bytes)
    )
  }

  if tracks.is_empty() { return "" }
  ground = mechanism.ground else panic("a mechanism with points has a ground")
  var text = "\n  Points, as seen from {mechanism.links[ground]}:\n"
  for index, track in tracks { text += track_lines(mechanism.points[index].name, track) }
  text
}

fn track_lines(name: Str, track: Track) -> Text {
  claim result.starts_with(
    if track.is_held { "    {name}: held\n" } else { "    {name}: NOT HELD\n" }
  )

  var text = "    {name}: {if track.is_held { "held" } else { "NOT HELD" }}\n"
  for index, speeds in track.by_motion {
    for direction, value in speeds {
      text += quantity_line("Motion {index + 1}, {direction.label}", value)
    }
  }

  text
}

fn load_balance(joints: [Joint], found: Analysis) -> Text {
  claim match found.balance {
    none => result.is_empty()
    some(:not_balanced(_)) => result.starts_with("\n  Loads: NOT BALANCED\n")
    some(:balanced(_)) => result.starts_with(
      if found.verdict == :not_controlled {
        "\n  Loads: balanced, but the pose isn't controlled\n"
      } else {
        "\n  Loads: balanced\n"
      }
    )
  }

  balance = found.balance else return ""
  match balance {
    :balanced(efforts) => {
      remark = if found.verdict == :not_controlled { ", but the pose isn't controlled" } else { "" }
      "\n  Loads: balanced{remark}\n{effort_lines(joints, found.motions, efforts)}"
    }
    :not_balanced(powers) => "\n  Loads: NOT BALANCED\n{power_lines(powers)}"
  }
}

fn power_lines(powers: Map<Size, Quantity>) -> Text {
  var text = ""
  for index, power in powers {
    text += quantity_line("Power in motion {index + 1}", power, "    ")
  }

  text
}

// A motor that moves but leads no motion gets no line, since it's in its leaders' sums.
fn effort_lines(joints: [Joint], motions: [ScaledMotion], efforts: Map<Size, Quantity>) -> Text {
  var text = ""
  for index, joint in joints {
    if not joint.is_motor { continue }
    if motions.find_where(motion => motion.lead == index) is some(led) {
      text += quantity_line(effort_sum(joints, motions[led]), efforts[led], "    ")
    } else if not motions.any(motion => motion.speeds.has(index)) {
      text += "    {joint.name} needs no effort  (a motor that can't move)\n"
    }
  }

  text
}

// Motors that keep in step can share a load in many ways, so only this sum is known.
fn effort_sum(joints: [Joint], motion: ScaledMotion) -> Text {
  var sum = ""
  for index, value in motion.speeds {
    if joints[index].is_motor {
      sum += term(value, joints[index].name, is_first: sum.is_empty())
    }
  }

  sum
}

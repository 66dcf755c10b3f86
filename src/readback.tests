// Checks every line of a sample's report. The model says what each should be, apart from the loops
// and the speeds, which are read back and checked where they're first printed.
import ./model { Sample, Terms }
import ./printed { PrintedMotion, float_of, joint_index, printed_motions }
import ./reader
import ./report

fn names(joints: [Int]) -> Text { joints.map(joint => "J{joint}").join(", ") }

// The joints whose links are already connected by those before them.
fn closing_joints(sample: Sample) -> List<Int> {
  var group = List.filled_by(sample.link_count, link => link), closing = List<Int>()
  for index, joint in sample.joints {
    (one, other) = (group[joint.from], group[joint.to])
    if one == other { closing.push(index) }
    group = group.map(label => if label == one { other } else { label })
  }

  closing
}

// Each loop ends with the joint that closes it, and has only earlier ones before that.
fn checked_loops(sample: Sample, text: Str) -> List<List<Int>> {
  loops = text.lines()
    .filter(line => line.starts_with("  Loop "))
    .map(line => line.words().list()[2..].map(word => joint_index(word.trim_suffix(","))))
  expect loops.map(joints => joints[joints.size - 1]) == closing_joints(sample)
  expect loops.all(joints => joints.max() == joints.last() and Set.of(joints).size == joints.size)
  loops
}

fn expected_overview(sample: Sample, loops: [List<Int>]) -> Text {
  motors = sample.joint_order().filter(joint => sample.joints[joint].is_motor)
  var text = "Links: {sample.link_count}\nJoints: {sample.joints.size}\n"
  text += "Motors: {if motors.is_empty() { "none" } else { names(motors) }}\n"
  text += "Closed loops: {sample.joints.size - sample.link_count + 1}\n"
  for index, joints in loops { text += "  Loop {index + 1}: {names(joints)}\n" }
  text += "Freedoms by counting joints: {sample.joints.size - 6 * loops.size}\n"
  text + "Speeds are in radians for a hinge and in lengths for a slider, per unit of time.\n"
}

fn expected_verdict(sample: Sample) -> Text {
  verdict = if sample.motion_count([]) == 0 {
    "controlled, but locked\n  No joint can move, whatever the motors do."
  } else if sample.held_motion_count() == 0 {
    "controlled\n  Holding the motors stops every joint."
  } else {
    "NOT CONTROLLED\n  Holding the motors doesn't stop every joint."
  }

  "Pose sample: {verdict}\n"
    + "  These results apply to this pose alone, with no promise about travel beyond it.\n"
}

fn expected_latches(sample: Sample) -> Text {
  latched = List
    .filled_by(sample.joints.size, joint => joint)
    .filter(joint => sample.joints[joint].is_latched)
  if latched.is_empty() { "" } else { "  Latched: {names(latched)}\n" }
}

// The motors, and then the other joints.
fn Sample.joint_order(self) -> List<Int> {
  List.filled_by(@joints.size, joint => joint).sorted_by(joint => not @joints[joint].is_motor)
}

// A joint leads a motion if it can still move when all those before it are held.
fn expected_leads(sample: Sample) -> List<Int> {
  var leads = List<Int>(), held = List<Terms>(), left = sample.motion_count([])
  for joint in sample.joint_order() {
    if left == 0 { break }
    held.push([(joint, 1)])
    if sample.motion_count(held) == left { continue }
    leads.push(joint)
    left -= 1
  }

  leads
}

// report.tests checks their exact speeds against the model.
fn checked_motions(sample: Sample, text: Str) -> List<PrintedMotion> {
  motions = printed_motions(text)
  expect motions.map(motion => motion.lead) == expected_leads(sample)
  for motion in motions {
    expect motion.speeds.keys().is_sorted() and motion.speeds.get(motion.lead) == "1"
  }

  motions
}

// A speed that isn't whole is followed by a figure that's within half a unit of its fourth digit.
fn speed_line(joint: Int, speed: Str, text: Str) -> Text {
  exact = "      J{joint} = {speed}"
  if not speed.contains("/") and not speed.contains("sqrt") { return "{exact}\n" }
  (_, some(rest)) = text.cut_text("{exact}  (about ") else return "{exact}  (about ?)\n"
  figure = rest.cut(')').0
  value = float_of(speed)
  unit = F64(10).pow(value.abs().log10().floor() - 3.0)
  expect figure.to_float() is some(rounded) and (rounded - value).abs() <= unit * 0.500001
  "{exact}  (about {figure})\n"
}

fn expected_motions(sample: Sample, motions: [PrintedMotion], actual: Str) -> Text {
  var text = "  Independent motions: {motions.size}\n"
  for index, motion in motions {
    leader = if sample.joints[motion.lead].is_motor { "motor" } else { "the unpowered joint" }
    text += "    Motion {index + 1}, led by {leader} J{motion.lead}\n"
    for joint, speed in motion.speeds { text += speed_line(joint, speed, actual) }
  }

  text
}

fn expected_formula(sample: Sample, joint: Int, motions: [PrintedMotion]) -> Text {
  is_motor = sample.joints[joint].is_motor
  if motions.any(motion => motion.lead == joint) {
    return if is_motor { "is a motor" } else { "is not set by the motors" }
  }

  moving = motions.filter(motion => motion.speeds.has(joint))
  if moving.is_empty() {
    return if is_motor { "= 0  (a motor that can't move)" } else { "= 0" }
  }

  sum = moving.map(motion => "{motion.speeds[joint]}*J{motion.lead}").join(" + ")
  formula = "= {sum}".replace(" 1*", " ").replace("-1*", "-").replace("+ -", "- ")
  if is_motor { return "{formula}  (a motor that has to keep in step)" }
  if moving.all(motion => sample.joints[motion.lead].is_motor) { return formula }
  "{formula}  (not set by the motors)"
}

fn expected_formulas(sample: Sample, motions: [PrintedMotion]) -> Text {
  var text = "  Speeds relative to the motors:\n"
  for joint in 0..sample.joints.size {
    text += "    J{joint} {expected_formula(sample, joint, motions)}\n"
  }

  text
}

fn expected_held_motions(sample: Sample, motions: [PrintedMotion]) -> Text {
  count = sample.held_motion_count()
  var text = "  Motions left when the motors are held: {count}\n"
  for index in motions.size - count..motions.size {
    text += "    Motion {index + 1}, which moves {names(motions[index].speeds.keys())}\n"
  }

  text
}

// Walks around a loop, which has to be closed, and adds up one part of the joints' velocities.
fn loop_equation(sample: Sample, joints: [Int], is_turn: Bool, part: Int) -> Terms {
  start = sample.joints[joints[joints.size - 1]].from
  var here = start, terms = Terms()
  for index in joints {
    joint = sample.joints[index]
    expect here == joint.from or here == joint.to
    (next, after) = ((part + 1) % 3, (part + 2) % 3)
    swing = joint.sixths[next] * joint.axis[after] - joint.sixths[after] * joint.axis[next]
    (turn, shift) = if joint.is_hinge {
      (joint.axis[part], swing)
    } else {
      (0, 6 * joint.axis[part])
    }

    terms.push(
      (index, (if is_turn { turn } else { shift }) * (if here == joint.from { 1 } else { -1 }))
    )
    here = joint.from + joint.to - here
  }

  expect here == start
  terms
}

// An equation is redundant if it adds nothing to the rank of those before it.
fn expected_redundant(sample: Sample, loops: [List<Int>]) -> Text {
  var needed = List<Terms>(), lines = ""
  for index, joints in loops {
    var labels = List<Text>()
    for kind in ["turn", "shift"] {
      for part, axis in ["x", "y", "z"] {
        equation = loop_equation(sample, joints, kind == "turn", part)
        is_needed = model.rank(needed + [equation], sample.joints.size) > needed.size
        if is_needed { needed.push(equation) } else { labels.push("{kind} {axis}") }
      }
    }

    if not labels.is_empty() { lines += "    Loop {index + 1}: {labels.join(", ")}\n" }
  }

  "  Redundant constraints: {6 * loops.size - needed.size}\n{lines}"
}

fn checked_report(sample: Sample) -> Text {
  text = report.of(reader.read(sample.description()))
  loops = checked_loops(sample, text)
  motions = checked_motions(sample, text)
  expected = [
    expected_overview(sample, loops),
    expected_verdict(sample) + expected_latches(sample),
    expected_motions(sample, motions, text),
    expected_formulas(sample, motions),
    expected_held_motions(sample, motions),
    expected_redundant(sample, loops),
  ]

  expect text == expected.join("\n")
  text
}

test "every line of a report is the model's" (seed: u64) {
  sample = model.sample(seed)
  _ = checked_report(each(sample, sample.with_latches(seed)))
}

// A quick run tries only a few seeds, so these make sure that the rarer lines are always checked.
test "some fixed samples have every kind of line" {
  reports = List.filled_by(80, seed => checked_report(model.sample(u64(seed))))
  cases: List<List<Text>> = [
    ["Pose sample: controlled\n", "Motion 2, led by motor"],
    ["Pose sample: controlled, but locked"],
    ["Motion 1, led by motor", "Motion 3, which moves"],
    ["\n    Loop 1: ", "\n    Loop 2: ", "\n    Loop 3: "],
    [": turn x, shift"],
    [": turn y, shift"],
    ["(a motor that can't move)"],
    ["(a motor that has to keep in step)"],
    ["sqrt(", " - ", " + "],
    ["Motors: none"],
    ["Closed loops: 0"],
  ]

  expect cases.filter(parts => not reports.any(text => parts.all(part => text.contains(part))))
    == []
}

test "some fixed samples have every kind of latched pose" {
  reports =
    List.filled_by(80, seed => checked_report(model.sample(u64(seed)).with_latches(u64(seed))))
  cases: List<List<Text>> = [
    ["Pose sample: controlled\n", "Loop 1"],
    ["Pose sample: controlled, but locked"],
    ["Motion 1, led by motor", "Motion 2, which moves"],
    ["(a motor that can't move)", "is a motor"],
    ["(a motor that has to keep in step)"],
    ["Latched: J0, J"],
  ]

  expect cases.filter(parts => not reports.any(text => parts.all(part => text.contains(part))))
    == []
}

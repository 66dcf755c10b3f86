// Checks every line of a sample's report against the model, in four parts: the wording of a pose,
// the exact speeds in it, its points and its loads.
import ./model { Sample, SamplePoint, Terms }
import ./printed {
  PrintedMotion, Product, float_of, joint_index, printed_motions, read_product, read_sum,
  read_value, section,
}
import ./reader
import ./report

fn report_on(sample: Sample) -> Text { report.of(reader.read(sample.description())) }

// A quick run tries only a few seeds, so some tests use fixed ones that are known to have the rarer
// lines. Each kind is a list of phrases, and is missing if no one text has them all.
fn missing_kinds(texts: [Text], kinds: [List<Text>]) -> List<List<Text>> {
  kinds.filter(kind => not texts.any(text => kind.all(phrase => text.contains(phrase))))
}

// The wording. The model says what each line should be, apart from the loops and the speeds, which
// are read back where they're first printed.

fn names(joints: [Int]) -> Text { joints.map(joint => "J{joint}").join(", ") }

// The joints whose links are already connected by those before them.
fn closing_joints(sample: Sample) -> List<Int> {
  var group = List.filled_by(sample.link_count, link => link), closing = List<Int>()
  for index, joint in sample.joints {
    (one, other) = (group[joint.from], group[joint.to])
    if one == other { closing.push(index) }
    group = group.map(label => if label == one { other } else { label })
  }

  closing
}

// Each loop ends with the joint that closes it, and has only earlier ones before that.
fn checked_loops(sample: Sample, text: Str) -> List<List<Int>> {
  loops = text.lines()
    .filter(line => line.starts_with("  Loop "))
    .map(line => line.words().list()[2..].map(word => joint_index(word.trim_suffix(","))))
  expect loops.map(joints => joints[joints.size - 1]) == closing_joints(sample)
  expect loops.all(joints => joints.max() == joints.last() and Set.of(joints).size == joints.size)
  loops
}

fn expected_overview(sample: Sample, loops: [List<Int>]) -> Text {
  motors = sample.joint_order().filter(joint => sample.joints[joint].is_motor)
  var text = "Links: {sample.link_count}\nJoints: {sample.joints.size}\n"
  text += "Motors: {if motors.is_empty() { "none" } else { names(motors) }}\n"
  text += "Closed loops: {sample.joints.size - sample.link_count + 1}\n"
  for index, joints in loops { text += "  Loop {index + 1}: {names(joints)}\n" }
  text += "Freedoms by counting joints: {sample.joints.size - 6 * loops.size}\n"
  text + "Speeds are in radians for a hinge and in lengths for a slider, per unit of time.\n"
}

fn expected_verdict(sample: Sample) -> Text {
  verdict = if sample.motion_count([]) == 0 {
    "controlled, but locked\n  No joint can move, whatever the motors do."
  } else if sample.held_motion_count() == 0 {
    "controlled\n  Holding the motors stops every joint."
  } else {
    "NOT CONTROLLED\n  Holding the motors doesn't stop every joint."
  }

  "Pose sample: {verdict}\n"
    + "  These results apply to this pose alone, with no promise about travel beyond it.\n"
}

fn expected_latches(sample: Sample) -> Text {
  latched = List
    .filled_by(sample.joints.size, joint => joint)
    .filter(joint => sample.joints[joint].is_latched)
  if latched.is_empty() { "" } else { "  Latched: {names(latched)}\n" }
}

// The motors, and then the other joints.
fn Sample.joint_order(self) -> List<Int> {
  List.filled_by(@joints.size, joint => joint).sorted_by(joint => not @joints[joint].is_motor)
}

// A joint leads a motion if it can still move when all those before it are held.
fn expected_leads(sample: Sample) -> List<Int> {
  var leads = List<Int>(), held = List<Terms>(), left = sample.motion_count([])
  for joint in sample.joint_order() {
    if left == 0 { break }
    held.push([(joint, 1)])
    if sample.motion_count(held) == left { continue }
    leads.push(joint)
    left -= 1
  }

  leads
}

// Their exact speeds are checked in the next part.
fn checked_motions(sample: Sample, text: Str) -> List<PrintedMotion> {
  motions = printed_motions(text)
  expect motions.map(motion => motion.lead) == expected_leads(sample)
  for motion in motions {
    expect motion.speeds.keys().is_sorted() and motion.speeds.get(motion.lead) == "1"
  }

  motions
}

// A speed that isn't whole is followed by a figure that's within half a unit of its fourth digit.
fn speed_line(joint: Int, speed: Str, text: Str) -> Text {
  exact = "      J{joint} = {speed}"
  if not speed.contains("/") and not speed.contains("sqrt") { return "{exact}\n" }
  (_, some(rest)) = text.cut_text("{exact}  (about ") else return "{exact}  (about ?)\n"
  figure = rest.cut(')').0
  value = float_of(speed)
  unit = F64(10).pow(value.abs().log10().floor() - 3.0)
  expect figure.to_float() is some(rounded) and (rounded - value).abs() <= unit * 0.500001
  "{exact}  (about {figure})\n"
}

fn expected_motions(sample: Sample, motions: [PrintedMotion], actual: Str) -> Text {
  var text = "  Independent motions: {motions.size}\n"
  for index, motion in motions {
    leader = if sample.joints[motion.lead].is_motor { "motor" } else { "the unpowered joint" }
    text += "    Motion {index + 1}, led by {leader} J{motion.lead}\n"
    for joint, speed in motion.speeds { text += speed_line(joint, speed, actual) }
  }

  text
}

fn expected_formula(sample: Sample, joint: Int, motions: [PrintedMotion]) -> Text {
  is_motor = sample.joints[joint].is_motor
  if motions.any(motion => motion.lead == joint) {
    return if is_motor { "is a motor" } else { "is not set by the motors" }
  }

  moving = motions.filter(motion => motion.speeds.has(joint))
  if moving.is_empty() {
    return if is_motor { "= 0  (a motor that can't move)" } else { "= 0" }
  }

  sum = moving.map(motion => "{motion.speeds[joint]}*J{motion.lead}").join(" + ")
  formula = "= {sum}".replace(" 1*", " ").replace("-1*", "-").replace("+ -", "- ")
  if is_motor { return "{formula}  (a motor that has to keep in step)" }
  if moving.all(motion => sample.joints[motion.lead].is_motor) { return formula }
  "{formula}  (not set by the motors)"
}

fn expected_formulas(sample: Sample, motions: [PrintedMotion]) -> Text {
  var text = "  Speeds relative to the motors:\n"
  for joint in 0..sample.joints.size {
    text += "    J{joint} {expected_formula(sample, joint, motions)}\n"
  }

  text
}

fn expected_held_motions(sample: Sample, motions: [PrintedMotion]) -> Text {
  count = sample.held_motion_count()
  var text = "  Motions left when the motors are held: {count}\n"
  for index in motions.size - count..motions.size {
    text += "    Motion {index + 1}, which moves {names(motions[index].speeds.keys())}\n"
  }

  text
}

// Walks around a loop, which has to be closed, and adds up one part of the joints' velocities.
fn loop_equation(sample: Sample, joints: [Int], is_turn: Bool, part: Int) -> Terms {
  start = sample.joints[joints[joints.size - 1]].from
  var here = start, terms = Terms()
  for index in joints {
    joint = sample.joints[index]
    expect here == joint.from or here == joint.to
    (next, after) = ((part + 1) % 3, (part + 2) % 3)
    swing = joint.sixths[next] * joint.axis[after] - joint.sixths[after] * joint.axis[next]
    (turn, shift) = if joint.is_hinge {
      (joint.axis[part], swing)
    } else {
      (0, 6 * joint.axis[part])
    }

    terms.push(
      (index, (if is_turn { turn } else { shift }) * (if here == joint.from { 1 } else { -1 }))
    )
    here = joint.from + joint.to - here
  }

  expect here == start
  terms
}

// An equation is redundant if it adds nothing to the rank of those before it.
fn expected_redundant(sample: Sample, loops: [List<Int>]) -> Text {
  var needed = List<Terms>(), lines = ""
  for index, joints in loops {
    var labels = List<Text>()
    for kind in ["turn", "shift"] {
      for part, axis in ["x", "y", "z"] {
        equation = loop_equation(sample, joints, kind == "turn", part)
        is_needed = model.rank(needed + [equation], sample.joints.size) > needed.size
        if is_needed { needed.push(equation) } else { labels.push("{kind} {axis}") }
      }
    }

    if not labels.is_empty() { lines += "    Loop {index + 1}: {labels.join(", ")}\n" }
  }

  "  Redundant constraints: {6 * loops.size - needed.size}\n{lines}"
}

fn checked_report(sample: Sample) -> Text {
  text = report_on(sample)
  loops = checked_loops(sample, text)
  motions = checked_motions(sample, text)
  expected = [
    expected_overview(sample, loops),
    expected_verdict(sample) + expected_latches(sample),
    expected_motions(sample, motions, text),
    expected_formulas(sample, motions),
    expected_held_motions(sample, motions),
    expected_redundant(sample, loops),
  ]

  expect text == expected.join("\n")
  text
}

test "every line of a report with no points is the model's" (seed: u64) {
  sample = model.sample(seed)
  _ = checked_report(each(sample, sample.with_latches(seed)))
}

test "some fixed samples have every kind of line" {
  reports = List.filled_by(80, seed => checked_report(model.sample(u64(seed))))
  kinds: List<List<Text>> = [
    ["Pose sample: controlled\n", "Motion 2, led by motor"],
    ["Pose sample: controlled, but locked"],
    ["Motion 1, led by motor", "Motion 3, which moves"],
    ["\n    Loop 1: ", "\n    Loop 2: ", "\n    Loop 3: "],
    [": turn x, shift"],
    [": turn y, shift"],
    ["(a motor that can't move)"],
    ["(a motor that has to keep in step)"],
    ["sqrt(", " - ", " + "],
    ["Motors: none"],
    ["Closed loops: 0"],
  ]

  expect missing_kinds(reports, kinds) == []
}

test "some fixed samples have every kind of latched pose" {
  reports =
    List.filled_by(80, seed => checked_report(model.sample(u64(seed)).with_latches(u64(seed))))
  kinds: List<List<Text>> = [
    ["Pose sample: controlled\n", "Loop 1"],
    ["Pose sample: controlled, but locked"],
    ["Motion 1, led by motor", "Motion 2, which moves"],
    ["(a motor that can't move)", "is a motor"],
    ["(a motor that has to keep in step)"],
    ["Latched: J0, J"],
  ]

  expect missing_kinds(reports, kinds) == []
}

// The speeds, which are read back and put to the model as equations.

// The model's equation which says that a joint's speed is the sum of these products.
fn speed_equation(sample: Sample, joint: Int, products: [Product]) -> Terms {
  square = sample.joints[joint].axis.sum(part => part * part)
  sum_equation(sample, [(joint, square)], square, products)
}

// The model's equation which says that quantity / sqrt(unit_square) is the sum of these products.
fn sum_equation(sample: Sample, quantity: Terms, unit_square: Int, products: [Product]) -> Terms {
  squares = sample.joints.map(each => each.axis.sum(part => part * part))
  var terms = quantity.map(((unknown, value)) => (unknown, -value)), common = 1
  for product in products {
    lead = product.joint else continue
    square = product.radicand * squares[lead] * unit_square
    expect square.isqrt().pow(2) == square
    terms = terms.map(((unknown, value)) => (unknown, model.times(value, product.below)))
    terms.push((lead, model.times(model.times(product.above, common), square.isqrt())))
    common = model.times(common, product.below)
  }

  terms
}

test "the printed motions are real, independent and complete" (seed: u64) {
  sample = each(model.sample(seed), model.sample(seed).with_latches(seed))
  text = report_on(sample)
  motions = printed_motions(text)
  expect motions.size == sample.motion_count([])
  for motion in motions {
    equations = List.filled_by(sample.joints.size, joint => {
      speed = motion.speeds.get(joint) else return speed_equation(sample, joint, [])
      speed_equation(sample, joint, [read_product(speed, motion.lead)])
    })

    expect sample.motion_count(equations) == 1
    expect motions.count(other => other.speeds.has(motion.lead)) == 1
  }

  held_count = sample.held_motion_count()
  held =
    motions.filter(motion => not motion.speeds.any((joint, _) => sample.joints[joint].is_motor))
  expect held.size == held_count and section(text, "Motions left").size == held_count
  expect text.contains("Pose sample: controlled") == (held_count == 0)
  expect text.contains("Pose sample: NOT CONTROLLED") == (held_count > 0)
}

test "the printed formulas hold in every motion, and say which joints are loose" (seed: u64) {
  sample = each(model.sample(seed), model.sample(seed).with_latches(seed))
  lines = section(report_on(sample), "Speeds")
  held_count = sample.held_motion_count()
  var equations = List<Terms>()
  for joint, line in lines {
    moves_when_held = sample.held_motion_count([[(joint, 1)]]) < held_count
    expect line.contains("not set by the motors") == moves_when_held
    (_, some(rest)) = line.cut_text(" = ") else continue
    equations.push(speed_equation(sample, joint, read_sum(rest.cut_text("  (").0)))
  }

  motion_count = sample.motion_count([])
  expect sample.motion_count(equations) == motion_count
  expect equations.size == sample.joints.size - motion_count
}

// The points.

fn checked_points(sample: Sample) -> Text {
  text = report_on(sample)
  motions = printed_motions(text)
  held_count = sample.held_motion_count()
  var lines = section(text, "Points, as seen from link{sample.ground else 0}:")
  for index, point in sample.points {
    parts = sample.point_parts(point)
    is_held = sample.held_motion_count(parts) == held_count
    expect lines.remove(0) == "P{index}: {if is_held { "held" } else { "NOT HELD" }}"

    var products = List.filled(6, List<Product>())
    for at, motion in motions {
      for part, label in ["turn x", "turn y", "turn z", "shift x", "shift y", "shift z"] {
        value = lines.first()?.strip_prefix("Motion {at + 1}, {label} = ") else continue
        products[part].push(read_value(value, motion.lead))
        expect not value.starts_with("0")
        lines.remove(0)
      }
    }

    equations = List.filled_by(6, part => sum_equation(sample, parts[part], 36, products[part]))
    expect sample.motion_count(equations) == motions.size
  }

  expect lines == []
  text
}

test "each point moves as the model's does, and is held when the model's is" (seed: u64) {
  sample = model.sample_with_points(seed)
  _ = checked_points(each(sample, sample.with_latches(seed)))
}

test "some fixed samples have every kind of point" {
  reports = List.filled_by(40, seed => checked_points(model.sample_with_points(u64(seed))))
  expect reports.any(text => text.contains("NOT HELD") and text.contains(": held\n      Motion"))
  expect reports.any(text => text.contains(": held\n    P"))
  expect reports.any(text => section(text, "Points").any(line => line.contains("sqrt")))
}

// The loads.

// In every motion that leaves the motors still, the loads' power is the sum of those printed.
fn check_powers(sample: Sample, motions: [PrintedMotion], lines: [Text]) {
  var products = List<Product>(), left = copy lines
  for at, motion in motions {
    value = left.first()?.strip_prefix("Power in motion {at + 1} = ") else continue
    expect not value.starts_with("0") and not sample.joints[motion.lead].is_motor
    products.push(read_value(value, motion.lead))
    left.remove(0)
  }

  expect left == []
  equation = sum_equation(sample, sample.load_power(), 36 * 36, products)
  expect sample.held_motion_count([equation]) == sample.held_motion_count()
}

// Each line adds up the motors' power in one motion. Together they cancel the loads' in every
// motion.
fn check_efforts(sample: Sample, motions: [PrintedMotion], lines: [Text]) {
  var products = List<Product>(), left = copy lines
  for index, joint in sample.joints {
    if not joint.is_motor { continue }
    if sample.motion_count([[(index, 1)]]) == motions.size {
      expect left.remove(0) == "J{index} needs no effort  (a motor that can't move)"
    }

    motion = motions.first_where(each => each.lead == index) else continue
    line = left.remove(0)
    (sum, some(value)) = line.cut_text(" = ") else panic("a leader's line has a value")
    expect sum == "J{index}" or sum.starts_with("J{index} ")
    expect read_sum(sum) == motion.speeds.filter_map((motor, speed) => {
      if sample.joints[motor].is_motor { read_product(speed, motor) } else { none }
    })

    if value != "0" { products.push(read_value(value, index)) }  // Zero has no root to cancel.
  }

  expect left == []
  opposite = sample.load_power().map(((unknown, value)) => (unknown, -value))
  expect sample.motion_count([sum_equation(sample, opposite, 36 * 36, products)]) == motions.size
}

fn checked_loads(sample: Sample) -> Text {
  text = report_on(sample)
  (before, rest) = text.cut_text("\n  Loads: ")
  unloaded = sample.points.map(point => SamplePoint { ..point, force: none, torque: none })
  expect before == report_on(Sample { ..sample, points: unloaded })
  expect (rest is none) == sample.points.all(point => point.force is none and point.torque is none)
  verdict = (rest else return text).lines()[0]
  held_count = sample.held_motion_count()
  if sample.held_motion_count([sample.load_power()]) < held_count {
    expect verdict == "NOT BALANCED"
    check_powers(sample, printed_motions(text), section(text, "Loads"))
  } else {
    expect verdict
      == if held_count == 0 { "balanced" } else { "balanced, but the pose isn't controlled" }
    check_efforts(sample, printed_motions(text), section(text, "Loads"))
  }

  text
}

test "the efforts cancel the loads' power in the model, whenever any could" (seed: u64) {
  sample = model.sample_with_loads(seed)
  _ = checked_loads(each(sample, sample.with_latches(seed)))
}

test "some fixed samples have every kind of load" {
  reports = List.filled_by(120, seed => checked_loads(model.sample_with_loads(u64(seed))))
  endings = reports.map(text => "{text.cut_text("Loads: ").1 else ""}")
  kinds: List<List<Text>> = [
    ["balanced\n", "sqrt("],
    ["but the pose isn't controlled", " = 0\n"],
    ["Power in motion 2", "Power in motion 3"],
    ["needs no effort", " = "],
    [" + "],
    [" - "],
  ]

  expect missing_kinds(endings, kinds) == []
}

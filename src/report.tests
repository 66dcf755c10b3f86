import ./model { Sample, SamplePoint, Terms }
import ./printed {
  PrintedMotion, Product, printed_motions, read_product, read_sum, read_value, section,
}
import ./reader

fn report_on(text: Str) -> Text { of(reader.read(text)) }

// The crank and the rod are at right angles at first, and then in line.
fn slider_crank(motors: Str, pin: Str) -> Text {
  report_on("""
    links frame crank rod piston
    hinge shaft frame crank
    hinge pin crank rod
    hinge wrist rod piston
    slider stroke frame piston
    motors {motors}
    pose p
    shaft at 0 0 0 axis 0 0 1
    pin at {pin} 0 axis 0 0 1
    wrist at 5 0 0 axis 0 0 1
    stroke axis 1 0 0
    """)
}

test "a crank drives a piston" {
  expect section(slider_crank("shaft", "1 2"), "Speeds")
    == ["shaft is a motor", "pin = -5/4*shaft", "wrist = 1/4*shaft", "stroke = -5/2*shaft"]
}

test "a second motor on one freedom has to keep in step" {
  expect section(slider_crank("stroke shaft", "1 2"), "Speeds")[3]
    == "stroke = -5/2*shaft  (a motor that has to keep in step)"
}

test "a piston at dead center loses control of the crank" {
  report = slider_crank("stroke", "1 0")
  expect report.contains("Pose p: NOT CONTROLLED\n")
  expect section(report, "Speeds") == [
    "shaft is not set by the motors",
    "pin = -5/4*shaft  (not set by the motors)",
    "wrist = 1/4*shaft  (not set by the motors)",
    "stroke = 0  (a motor that can't move)",
  ]
  expect section(report, "Motions left") == ["Motion 1, which moves shaft, pin, wrist"]
  expect slider_crank("shaft", "1 0").contains("Pose p: controlled\n")
}

test "a wedge's speed has a square root in it, whatever length its axis is given" {
  report = report_on("""
    links frame wedge block
    slider push frame wedge
    slider ramp wedge block
    slider lift frame block
    motors push
    pose p
    push axis 1 0 0
    ramp axis {each("-2 1", "-1 0.5", "-200 100")} 0
    lift axis 0 3 0
    """)

  expect section(report, "Independent") == [
    "Motion 1, led by motor push",
    "push = 1",
    "ramp = 1/2*sqrt(5)  (about 1.118)",
    "lift = 1/2  (about 0.5000)",
  ]
  expect section(report, "Redundant") == ["Loop 1: turn x, turn y, turn z, shift z"]
}

fn door(upper_hinge: Str) -> Text {
  report_on("""
    links frame door
    hinge lower frame door
    hinge upper frame door
    pose p
    lower at 0 0 0 axis 0 0 1
    upper at {upper_hinge} axis 0 0 1
    """)
}

test "a door swings only if its hinges are in line" {
  expect door("0 0 2").contains("Motors: none\n")
  expect door("0 0 2").contains("Pose p: NOT CONTROLLED\n")
  expect door("0 0 2").contains("Redundant constraints: 5\n")
  expect door("0.001 0 2").contains("Pose p: controlled, but locked\n")
  expect section(door("0.001 0 2"), "Speeds") == ["lower = 0", "upper = 0"]
}

// Unlatched, it has two independent motions, and C moves in both.
fn five_bar(motors: Str, latch: Str) -> Text {
  report_on("""
    links frame left left-arm right-arm right
    hinge A frame left
    hinge B left left-arm
    hinge C left-arm right-arm
    hinge D right-arm right
    hinge E frame right
    {motors}
    pose p
    A at 0 0 0 axis 0 0 1
    B at 0 2 0 axis 0 0 1
    C at 2 3 0 axis 0 0 1 {latch}
    D at 4 2 0 axis 0 0 1
    E at 4 0 0 axis 0 0 1
    """)
}

test "a five-bar with a latched joint still moves, as a four-bar" {
  expect section(five_bar("motors A E", ""), "Speeds")[2] == "C = 2*A - 2*E"
  report = five_bar("motors A E", "latched")
  expect report.contains("Pose p: controlled\n")
  expect section(report, "Speeds")
    == ["A is a motor", "B = -A", "C = 0", "D = A", "E = A  (a motor that has to keep in step)"]
  expect five_bar("", "latched").contains("Pose p: NOT CONTROLLED\n")
  expect section(five_bar("", "latched"), "Motions left") == ["Motion 1, which moves A, B, D, E"]
}

test "a latch makes no constraint redundant" {
  expect section(five_bar("", each("", "latched")), "Redundant")
    == ["Loop 1: turn x, turn y, shift z"]
}

// The tests below read the printed report back, and put what it says to the model.

// The model's equation which says that a joint's speed is the sum of these products.
fn speed_equation(sample: Sample, joint: Int, products: [Product]) -> Terms {
  square = sample.joints[joint].axis.sum(part => part * part)
  sum_equation(sample, [(joint, square)], square, products)
}

// The model's equation which says that quantity / sqrt(unit_square) is the sum of these products.
fn sum_equation(sample: Sample, quantity: Terms, unit_square: Int, products: [Product]) -> Terms {
  squares = sample.joints.map(each => each.axis.sum(part => part * part))
  var terms = quantity.map(((unknown, value)) => (unknown, -value)), common = 1
  for product in products {
    lead = product.joint else continue
    square = product.radicand * squares[lead] * unit_square
    expect square.isqrt().pow(2) == square
    terms = terms.map(((unknown, value)) => (unknown, model.times(value, product.below)))
    terms.push((lead, model.times(model.times(product.above, common), square.isqrt())))
    common = model.times(common, product.below)
  }

  terms
}

test "the printed motions are real, independent and complete" (seed: u64) {
  sample = each(model.sample(seed), model.sample(seed).with_latches(seed))
  report = report_on(sample.description())
  motions = printed_motions(report)
  expect motions.size == sample.motion_count([])
  for motion in motions {
    equations = List.filled_by(sample.joints.size, joint => {
      speed = motion.speeds.get(joint) else return speed_equation(sample, joint, [])
      speed_equation(sample, joint, [read_product(speed, motion.lead)])
    })

    expect sample.motion_count(equations) == 1
    expect motions.count(other => other.speeds.has(motion.lead)) == 1
  }

  held_count = sample.held_motion_count()
  held =
    motions.filter(motion => not motion.speeds.any((joint, _) => sample.joints[joint].is_motor))
  expect held.size == held_count and section(report, "Motions left").size == held_count
  expect report.contains("Pose sample: controlled") == (held_count == 0)
  expect report.contains("Pose sample: NOT CONTROLLED") == (held_count > 0)
}

test "the printed formulas hold in every motion, and say which joints are loose" (seed: u64) {
  sample = each(model.sample(seed), model.sample(seed).with_latches(seed))
  lines = section(report_on(sample.description()), "Speeds")
  held_count = sample.held_motion_count()
  var equations = List<Terms>()
  for joint, line in lines {
    moves_when_held = sample.held_motion_count([[(joint, 1)]]) < held_count
    expect line.contains("not set by the motors") == moves_when_held
    (_, some(rest)) = line.cut_text(" = ") else continue
    equations.push(speed_equation(sample, joint, read_sum(rest.cut_text("  (").0)))
  }

  motion_count = sample.motion_count([])
  expect sample.motion_count(equations) == motion_count
  expect equations.size == sample.joints.size - motion_count
}

fn checked_points(sample: Sample) -> Text {
  report = report_on(sample.description())
  motions = printed_motions(report)
  held_count = sample.held_motion_count()
  var lines = section(report, "Points, as seen from link{sample.ground else 0}:")
  for index, point in sample.points {
    parts = sample.point_parts(point)
    is_held = sample.held_motion_count(parts) == held_count
    expect lines.remove(0) == "P{index}: {if is_held { "held" } else { "NOT HELD" }}"

    var products = List.filled(6, List<Product>())
    for at, motion in motions {
      for part, label in ["turn x", "turn y", "turn z", "shift x", "shift y", "shift z"] {
        value = lines.first()?.strip_prefix("Motion {at + 1}, {label} = ") else continue
        products[part].push(read_value(value, motion.lead))
        expect not value.starts_with("0")
        lines.remove(0)
      }
    }

    equations = List.filled_by(6, part => sum_equation(sample, parts[part], 36, products[part]))
    expect sample.motion_count(equations) == motions.size
  }

  expect lines == []
  report
}

test "each point moves as the model's does, and is held when the model's is" (seed: u64) {
  sample = model.sample_with_points(seed)
  _ = checked_points(each(sample, sample.with_latches(seed)))
}

test "some fixed samples have every kind of point" {
  reports = List.filled_by(40, seed => checked_points(model.sample_with_points(u64(seed))))
  expect reports.any(text => text.contains("NOT HELD") and text.contains(": held\n      Motion"))
  expect reports.any(text => text.contains(": held\n    P"))
  expect reports.any(text => section(text, "Points").any(line => line.contains("sqrt")))
}

test "a ground alone changes nothing, and points only add to the end of a pose" (seed: u64) {
  sample = model.sample_with_points(seed)
  bare = report_on(model.sample(seed).description())
  expect report_on(Sample { ..sample, points: [] }.description()) == bare
  expect report_on(sample.description()).starts_with("{bare}\n  Points, as seen from ")
}

test "a point on a loose hinge's axis isn't held, since it can turn" {
  report = report_on("""
    links frame wheel
    hinge axle frame wheel
    ground frame
    point hub wheel
    pose p
    axle at 1 2 0 axis 0 0 5
    hub at 1 2 7
    """)

  expect section(report, "Points") == ["hub: NOT HELD", "Motion 1, turn z = 1"]
}

// In every motion that leaves the motors still, the loads' power is the sum of those printed.
fn check_powers(sample: Sample, motions: [PrintedMotion], lines: [Text]) {
  var products = List<Product>(), left = copy lines
  for at, motion in motions {
    value = left.first()?.strip_prefix("Power in motion {at + 1} = ") else continue
    expect not value.starts_with("0") and not sample.joints[motion.lead].is_motor
    products.push(read_value(value, motion.lead))
    left.remove(0)
  }

  expect left == []
  equation = sum_equation(sample, sample.load_power(), 36 * 36, products)
  expect sample.held_motion_count([equation]) == sample.held_motion_count()
}

// Each line adds up the motors' power in one motion. Together they cancel the loads' in every
// motion.
fn check_efforts(sample: Sample, motions: [PrintedMotion], lines: [Text]) {
  var products = List<Product>(), left = copy lines
  for index, joint in sample.joints {
    if not joint.is_motor { continue }
    if sample.motion_count([[(index, 1)]]) == motions.size {
      expect left.remove(0) == "J{index} needs no effort  (a motor that can't move)"
    }

    motion = motions.first_where(each => each.lead == index) else continue
    line = left.remove(0)
    (sum, some(value)) = line.cut_text(" = ") else panic("a leader's line has a value")
    expect sum == "J{index}" or sum.starts_with("J{index} ")
    expect read_sum(sum) == motion.speeds.filter_map((motor, speed) => {
      if sample.joints[motor].is_motor { read_product(speed, motor) } else { none }
    })

    if value != "0" { products.push(read_value(value, index)) }  // Zero has no root to cancel.
  }

  expect left == []
  opposite = sample.load_power().map(((unknown, value)) => (unknown, -value))
  expect sample.motion_count([sum_equation(sample, opposite, 36 * 36, products)]) == motions.size
}

fn checked_loads(sample: Sample) -> Text {
  report = report_on(sample.description())
  (before, rest) = report.cut_text("\n  Loads: ")
  unloaded = sample.points.map(point => SamplePoint { ..point, force: none, torque: none })
  expect before == report_on(Sample { ..sample, points: unloaded }.description())
  expect (rest is none) == sample.points.all(point => point.force is none and point.torque is none)
  verdict = (rest else return report).lines()[0]
  held_count = sample.held_motion_count()
  if sample.held_motion_count([sample.load_power()]) < held_count {
    expect verdict == "NOT BALANCED"
    check_powers(sample, printed_motions(report), section(report, "Loads"))
  } else {
    expect verdict
      == if held_count == 0 { "balanced" } else { "balanced, but the pose isn't controlled" }
    check_efforts(sample, printed_motions(report), section(report, "Loads"))
  }

  report
}

test "the efforts cancel the loads' power in the model, whenever any could" (seed: u64) {
  sample = model.sample_with_loads(seed)
  _ = checked_loads(each(sample, sample.with_latches(seed)))
}

test "some fixed samples have every kind of load" {
  reports = List.filled_by(120, seed => checked_loads(model.sample_with_loads(u64(seed))))
  endings = reports.map(text => "{text.cut_text("Loads: ").1 else ""}")
  cases: List<List<Text>> = [
    ["balanced\n", "sqrt("],
    ["but the pose isn't controlled", " = 0\n"],
    ["Power in motion 2", "Power in motion 3"],
    ["needs no effort", " = "],
    [" + "],
    [" - "],
  ]

  expect cases.filter(parts => not endings.any(text => parts.all(part => text.contains(part))))
    == []
}

fn loaded_arm(motors: Str, load: Str) -> List<Text> {
  report = report_on("""
    links wall arm hand
    slider out wall arm
    slider up arm hand
    {motors}
    ground wall
    point grip hand
    pose p
    out axis 1 1 0
    up axis 0 0 1
    grip at 0 0 0 force {load}
    """)

  section(report, "Loads")
}

test "a zero effort has no square root, and a motion with no power has no line" {
  expect loaded_arm("motors up out", "0 0 -5") == ["out = 0", "up = 5"]
  expect loaded_arm("", "0 0 -5") == ["Power in motion 2 = -5"]
  expect loaded_arm("", "1 -1 0") == []
}

test "a motor that follows two others is in both of their lines" {
  report = report_on("""
    links frame carriage tool ram
    slider X frame carriage
    slider Y carriage tool
    slider D frame ram
    slider cross ram tool
    motors D Y X
    ground frame
    point tip tool
    pose p
    X axis 1 0 0
    Y axis 0 1 0
    D axis 1 -1 0
    cross axis 1 1 0
    tip at 0 0 0 force 3 4 0
    """)

  expect section(report, "Loads") == ["X + 1/2*sqrt(2)*D = -3", "Y - 1/2*sqrt(2)*D = -4"]
}

test "a pose's results don't depend on the poses before it, and say how far they apply" (
  seed: u64,
) {
  sample = model.sample(seed)
  text = sample.description()
  var earlier = "pose earlier\n"
  for joint in 0..sample.joints.size { earlier += "J{joint} at {joint} 0 0 axis 0 1 {joint % 2}\n" }
  together = report_on(text.replace("pose sample\n", "{earlier}pose sample\n"))
  expect together.cut_text("Pose sample").1 == report_on(text).cut_text("Pose sample").1
  expect together.count("apply to this pose alone, with no promise about travel beyond it") == 2
}

test "a latch changes neither the overview, the redundant constraints nor any other pose" (
  seed: u64,
) {
  sample = model.sample_with_loads(seed)
  (text, latched) = (sample.description(), sample.with_latches(seed).description())
  (plain, alone) = (report_on(text), report_on(latched))
  expect section(alone, "Redundant") == section(plain, "Redundant")

  (start, some(free_pose)) = text.cut_text("pose sample") else panic("it has a pose")
  (_, some(latched_pose)) = latched.cut_text("pose sample") else panic("it has a pose")
  (head, some(free_part)) = plain.cut_text("\nPose sample") else panic("it has a pose")
  (_, some(latched_part)) = alone.cut_text("\nPose sample") else panic("it has a pose")
  expect report_on("{start}pose a{free_pose}pose b{latched_pose}pose c{free_pose}")
    == "{head}\nPose a{free_part}\nPose b{latched_part}\nPose c{free_part}"
}

fn lone_slider(name: Str, motors: Str) -> Text {
  "links a b\nslider {name} a b\n{motors}\npose p\n{name} axis 1 0 0"
}

// The words that the report uses itself are the ones that a name could be mistaken for.
test "whatever a motor is named, the overview doesn't read as if there were no motor" {
  unpowered = report_on(lone_slider("S", ""))
  for word in unpowered.words() {
    powered = reader.read(lone_slider(word, "motors {word}")) catch _ { continue }
    expect of(powered).cut_text("\n\n").0 != unpowered.cut_text("\n\n").0
  }
}

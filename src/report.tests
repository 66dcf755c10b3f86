// Tests reports on linkages that were worked by hand, and what a change to a description may not
// change in its report. readback.tests checks generated ones against the model.
import ./model { Sample }
import ./printed { section }
import ./reader

fn report_on(text: Str) -> Text { of(reader.read(text)) }

// The crank and the rod are at right angles at first, and then in line.
fn slider_crank(motors: Str, pin: Str) -> Text {
  report_on("""
    links frame crank rod piston
    hinge shaft frame crank
    hinge pin crank rod
    hinge wrist rod piston
    slider stroke frame piston
    motors {motors}
    pose p
    shaft at 0 0 0 axis 0 0 1
    pin at {pin} 0 axis 0 0 1
    wrist at 5 0 0 axis 0 0 1
    stroke axis 1 0 0
    """)
}

test "a crank drives a piston" {
  expect section(slider_crank("shaft", "1 2"), "Speeds")
    == ["shaft is a motor", "pin = -5/4*shaft", "wrist = 1/4*shaft", "stroke = -5/2*shaft"]
}

test "a second motor on one freedom has to keep in step" {
  expect section(slider_crank("stroke shaft", "1 2"), "Speeds")[3]
    == "stroke = -5/2*shaft  (a motor that has to keep in step)"
}

test "a piston at dead center loses control of the crank" {
  report = slider_crank("stroke", "1 0")
  expect report.contains("Pose p: NOT CONTROLLED\n")
  expect section(report, "Speeds") == [
    "shaft is not set by the motors",
    "pin = -5/4*shaft  (not set by the motors)",
    "wrist = 1/4*shaft  (not set by the motors)",
    "stroke = 0  (a motor that can't move)",
  ]
  expect section(report, "Motions left") == ["Motion 1, which moves shaft, pin, wrist"]
  expect slider_crank("shaft", "1 0").contains("Pose p: controlled\n")
}

test "a wedge's speed has a square root in it, whatever length its axis is given" {
  report = report_on("""
    links frame wedge block
    slider push frame wedge
    slider ramp wedge block
    slider lift frame block
    motors push
    pose p
    push axis 1 0 0
    ramp axis {each("-2 1", "-1 0.5", "-200 100")} 0
    lift axis 0 3 0
    """)

  expect section(report, "Independent") == [
    "Motion 1, led by motor push",
    "push = 1",
    "ramp = 1/2*sqrt(5)  (about 1.118)",
    "lift = 1/2  (about 0.5000)",
  ]
  expect section(report, "Redundant") == ["Loop 1: turn x, turn y, turn z, shift z"]
}

fn door(upper_hinge: Str) -> Text {
  report_on("""
    links frame door
    hinge lower frame door
    hinge upper frame door
    pose p
    lower at 0 0 0 axis 0 0 1
    upper at {upper_hinge} axis 0 0 1
    """)
}

test "a door swings only if its hinges are in line" {
  expect door("0 0 2").contains("Motors: none\n")
  expect door("0 0 2").contains("Pose p: NOT CONTROLLED\n")
  expect door("0 0 2").contains("Redundant constraints: 5\n")
  expect door("0.001 0 2").contains("Pose p: controlled, but locked\n")
  expect section(door("0.001 0 2"), "Speeds") == ["lower = 0", "upper = 0"]
}

// Unlatched, it has two independent motions, and C moves in both.
fn five_bar(motors: Str, latch: Str) -> Text {
  report_on("""
    links frame left left-arm right-arm right
    hinge A frame left
    hinge B left left-arm
    hinge C left-arm right-arm
    hinge D right-arm right
    hinge E frame right
    {motors}
    pose p
    A at 0 0 0 axis 0 0 1
    B at 0 2 0 axis 0 0 1
    C at 2 3 0 axis 0 0 1 {latch}
    D at 4 2 0 axis 0 0 1
    E at 4 0 0 axis 0 0 1
    """)
}

test "a five-bar with a latched joint still moves, as a four-bar" {
  expect section(five_bar("motors A E", ""), "Speeds")[2] == "C = 2*A - 2*E"
  report = five_bar("motors A E", "latched")
  expect report.contains("Pose p: controlled\n")
  expect section(report, "Speeds")
    == ["A is a motor", "B = -A", "C = 0", "D = A", "E = A  (a motor that has to keep in step)"]
  expect five_bar("", "latched").contains("Pose p: NOT CONTROLLED\n")
  expect section(five_bar("", "latched"), "Motions left") == ["Motion 1, which moves A, B, D, E"]
}

test "a latch makes no constraint redundant" {
  expect section(five_bar("", each("", "latched")), "Redundant")
    == ["Loop 1: turn x, turn y, shift z"]
}

test "a point on a loose hinge's axis isn't held, since it can turn" {
  report = report_on("""
    links frame wheel
    hinge axle frame wheel
    ground frame
    point hub wheel
    pose p
    axle at 1 2 0 axis 0 0 5
    hub at 1 2 7
    """)

  expect section(report, "Points") == ["hub: NOT HELD", "Motion 1, turn z = 1"]
}

fn loaded_arm(motors: Str, load: Str) -> List<Text> {
  report = report_on("""
    links wall arm hand
    slider out wall arm
    slider up arm hand
    {motors}
    ground wall
    point grip hand
    pose p
    out axis 1 1 0
    up axis 0 0 1
    grip at 0 0 0 force {load}
    """)

  section(report, "Loads")
}

test "a zero effort has no square root, and a motion with no power has no line" {
  expect loaded_arm("motors up out", "0 0 -5") == ["out = 0", "up = 5"]
  expect loaded_arm("", "0 0 -5") == ["Power in motion 2 = -5"]
  expect loaded_arm("", "1 -1 0") == []
}

test "a motor that follows two others is in both of their lines" {
  report = report_on("""
    links frame carriage tool ram
    slider X frame carriage
    slider Y carriage tool
    slider D frame ram
    slider cross ram tool
    motors D Y X
    ground frame
    point tip tool
    pose p
    X axis 1 0 0
    Y axis 0 1 0
    D axis 1 -1 0
    cross axis 1 1 0
    tip at 0 0 0 force 3 4 0
    """)

  expect section(report, "Loads") == ["X + 1/2*sqrt(2)*D = -3", "Y - 1/2*sqrt(2)*D = -4"]
}

fn lone_slider(name: Str, motors: Str) -> Text {
  "links a b\nslider {name} a b\n{motors}\npose p\n{name} axis 1 0 0"
}

// The words that the report uses itself are the ones that a name could be mistaken for.
test "whatever a motor is named, the overview doesn't read as if there were no motor" {
  unpowered = report_on(lone_slider("S", ""))
  for word in unpowered.words() {
    powered = reader.read(lone_slider(word, "motors {word}")) catch _ { continue }
    expect of(powered).cut_text("\n\n").0 != unpowered.cut_text("\n\n").0
  }
}

// These compare the reports on two generated descriptions that differ in one way.

test "a ground alone changes nothing, and points only add to the end of a pose" (seed: u64) {
  sample = model.sample_with_points(seed)
  bare = report_on(model.sample(seed).description())
  expect report_on(Sample { ..sample, points: [] }.description()) == bare
  expect report_on(sample.description()).starts_with("{bare}\n  Points, as seen from ")
}

test "a pose's results don't depend on the poses before it, and say how far they apply" (
  seed: u64,
) {
  sample = model.sample(seed)
  text = sample.description()
  var earlier = "pose earlier\n"
  for joint in 0..sample.joints.size { earlier += "J{joint} at {joint} 0 0 axis 0 1 {joint % 2}\n" }
  together = report_on(text.replace("pose sample\n", "{earlier}pose sample\n"))
  expect together.cut_text("Pose sample").1 == report_on(text).cut_text("Pose sample").1
  expect together.count("apply to this pose alone, with no promise about travel beyond it") == 2
}

test "a latch changes neither the overview, the redundant constraints nor any other pose" (
  seed: u64,
) {
  sample = model.sample_with_loads(seed)
  (text, latched) = (sample.description(), sample.with_latches(seed).description())
  (plain, alone) = (report_on(text), report_on(latched))
  expect section(alone, "Redundant") == section(plain, "Redundant")

  (start, some(free_pose)) = text.cut_text("pose sample") else panic("it has a pose")
  (_, some(latched_pose)) = latched.cut_text("pose sample") else panic("it has a pose")
  (head, some(free_part)) = plain.cut_text("\nPose sample") else panic("it has a pose")
  (_, some(latched_part)) = alone.cut_text("\nPose sample") else panic("it has a pose")
  expect report_on("{start}pose a{free_pose}pose b{latched_pose}pose c{free_pose}")
    == "{head}\nPose a{free_part}\nPose b{latched_part}\nPose c{free_part}"
}

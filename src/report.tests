import ./reader

fn report_on(text: Str) -> Text { of(reader.read(text)) }

// The lines below a heading of the first pose, without their indentation.
fn section(report: Str, heading: Str) -> List<Text> {
  (_, some(rest)) = report.cut_text("\n  {heading}") else panic("every pose has each heading")
  (body, _) = rest.cut_text("\n\n")
  body.lines()[1..].map(line => "{line.trim()}")
}

// The crank and the rod are at right angles at first, and then in line.
fn slider_crank(motors: Str, pin: Str) -> Text {
  report_on("""
    links frame crank rod piston
    hinge shaft frame crank
    hinge pin crank rod
    hinge wrist rod piston
    slider stroke frame piston
    motors {motors}
    pose p
    shaft at 0 0 0 axis 0 0 1
    pin at {pin} 0 axis 0 0 1
    wrist at 5 0 0 axis 0 0 1
    stroke axis 1 0 0
    """)
}

test "a crank drives a piston" {
  expect section(slider_crank("shaft", "1 2"), "Speeds")
    == ["shaft is a motor", "pin = -5/4*shaft", "wrist = 1/4*shaft", "stroke = -5/2*shaft"]
}

test "a second motor on one freedom has to keep in step" {
  expect section(slider_crank("stroke shaft", "1 2"), "Speeds")[3]
    == "stroke = -5/2*shaft  (a motor that has to keep in step)"
}

test "a piston at dead center loses control of the crank" {
  report = slider_crank("stroke", "1 0")
  expect report.contains("Pose p: NOT CONTROLLED\n")
  expect section(report, "Speeds") == [
    "shaft is not set by the motors",
    "pin = -5/4*shaft  (not set by the motors)",
    "wrist = 1/4*shaft  (not set by the motors)",
    "stroke = 0  (a motor that can't move)",
  ]
  expect section(report, "Motions left") == ["Motion 1, which moves shaft, pin, wrist"]
  expect slider_crank("shaft", "1 0").contains("Pose p: controlled\n")
}

test "a wedge's speed has a square root in it, whatever length its axis is given" {
  report = report_on("""
    links frame wedge block
    slider push frame wedge
    slider ramp wedge block
    slider lift frame block
    motors push
    pose p
    push axis 1 0 0
    ramp axis {each("-2 1", "-1 0.5", "-200 100")} 0
    lift axis 0 3 0
    """)

  expect section(report, "Independent") == [
    "Motion 1, led by motor push",
    "push = 1",
    "ramp = 1/2*sqrt(5)  (about 1.118)",
    "lift = 1/2  (about 0.5000)",
  ]
  expect section(report, "Redundant") == ["Loop 1: turn x, turn y, turn z, shift z"]
}

fn door(upper_hinge: Str) -> Text {
  report_on("""
    links frame door
    hinge lower frame door
    hinge upper frame door
    pose p
    lower at 0 0 0 axis 0 0 1
    upper at {upper_hinge} axis 0 0 1
    """)
}

test "a door swings only if its hinges are in line" {
  expect door("0 0 2").contains("Motors: none\n")
  expect door("0 0 2").contains("Pose p: NOT CONTROLLED\n")
  expect door("0 0 2").contains("Redundant constraints: 5\n")
  expect door("0.001 0 2").contains("Pose p: controlled, but locked\n")
  expect section(door("0.001 0 2"), "Speeds") == ["lower = 0", "upper = 0"]
}

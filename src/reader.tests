const arm = """
  links base upper hand  # This is a comment.
  hinge shoulder base upper
  slider reach upper hand
  motors reach

  """

test "reads links, joints, motors and poses" {
  text = "{arm}pose half out\n reach axis 0.5 1/3 0\n shoulder at 1 -2/4 0.75 axis 0 0 -7\n"
  description = read(each(text, text.replace("\n", "\r\n"), "\u{feff}{text}"))
  expect description.mechanism.links == ["base", "upper", "hand"]
  expect description.mechanism.joints == [
    Joint { name: "shoulder", kind: :hinge, from: 0, to: 1 },
    Joint { name: "reach", kind: :slider, from: 1, to: 2, is_motor: true },
  ]

  [pose] = description.poses else panic("there's one pose")
  expect pose.name == "half out"
  expect "{pose.placements[0].position}" == "[1, -1/2, 3/4]"
  expect "{pose.placements.map(placement => placement.axis)}" == "[[0, 0, -1], [3, 2, 0]]"
}

fn refusal(text: [u8]) -> Text {
  _ = read(text) catch mistake {
    return if mistake.line is some(line) { "{line}: {mistake.message}" } else { mistake.message }
  }

  "accepted"
}

test refusal {
  ""                       => "there's no joint"
  "links a b\nhinge A a b" => "there's no pose"
  "links"                  => "1: expected `links NAME...`"
  "links a a"              => "1: there's already a link a"
  "links pose"             => "1: pose is a keyword, so it can't be a name"
  "links 2a"               => "1: 2a isn't a name, which is a letter and then letters, digits, _ or -"
  "links a\u{1b}"          => "1: the line has a control character"
  ['\n', 0xff]             => "2: the line isn't UTF-8"
}

// The line that's added to the arm is line 5.
fn refusal_after_arm(text: Str) -> Text { refusal("{arm}{text}") }

test refusal_after_arm {
  "ball B base hand"      => "5: expected links, hinge, slider, motors or pose"
  "hinge B base"          => "5: expected `hinge NAME LINK LINK`"
  "slider B"              => "5: expected `slider NAME LINK LINK`"
  "motors"                => "5: expected `motors JOINT...`"
  "hinge B base foot"     => "5: there's no link foot above this line"
  "hinge B base base"     => "5: B joins the link base to itself"
  "hinge reach base hand" => "5: there's already a joint reach"
  "motors elbow"          => "5: there's no joint elbow above this line"
  "motors reach"          => "5: reach already has a motor"
  "links foot"            => "5: no joints connect foot to base"
  "pose"                  => "5: expected `pose NAME`"
  "pose p"                => "5: this pose doesn't place shoulder"
}

// The pose begins on line 5, and the line that's added to it is line 7.
fn refusal_in_pose(text: Str) -> Text {
  refusal("{arm}pose p\nshoulder at 0 0 0 axis 0 0 1\n{text}")
}

test refusal_in_pose {
  "reach at 1 2 3 axis 1 0 0" => "accepted"
  "reach axis 1 0"            => "7: expected `reach axis X Y Z`"
  "reach axis 0 0/3 0.0"      => "7: the axis is zero, so it has no direction"
  "reach axis 1/0 0 0"        => "7: 1/0 isn't a number such as 12, -0.25 or 3/4"
  "elbow axis 1 0 0"          => "7: there's no joint elbow"
  "shoulder axis 1 0 0"       => "7: this pose already places shoulder"
  "motors shoulder"           => "7: `motors` has to come before the first pose"
  "reach axis 1 0 0\npose q"  => "8: this pose doesn't place shoulder"
}

test "a hinge needs a position" {
  expect refusal_after_arm("pose p\nshoulder axis 0 0 1")
    == "6: expected `shoulder at X Y Z axis X Y Z`"
}

test "two poses can't share a name" {
  pose = "pose p\nshoulder at 0 0 0 axis 0 0 1\nreach axis 1 0 0\n"
  expect refusal_after_arm(pose.repeat(2)) == "8: there's already a pose p"
}

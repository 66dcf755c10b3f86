import random
import ./model { SampleJoint }

const arm = """
  links base upper hand  # This is a comment.
  hinge shoulder base upper
  slider reach upper hand
  motors reach

  """

// Each line of a valid description, and some mistakes that could be made on it.
const slips: List<(Text, List<Text>)> = [
  ("links a b c", ["links a b a", "links a 2b"]),
  ("hinge A a b", ["hinge A a a", "hinge A a", "hinge A a d"]),
  ("slider B b c", ["slider A b c", "ball B b c"]),
  ("motors A", ["motors C", "motors A A"]),
  ("pose p", ["pose"]),
  ("A at 0 0 0 axis 0 0 1", ["A axis 0 0 1", "A at 0 0 x axis 0 0 1", "links d"]),
  ("B axis 1 0 0", ["B axis 0 0 0", "A at 0 0 0 axis 0 0 1"]),
  ("pose q", ["pose p", "pose"]),
  ("B axis 1 0 0", ["C axis 1 0 0", "B axis 1/0 0 0"]),
  ("A at 0 0 0 axis 0 0 1", ["A at 0 0 0 axis 0 0 1 1"]),
]

const valid_lines: List<Text> = slips.map(((right, _)) => right)

fn refusal(text: [u8]) -> Text {
  _ = read(text) catch mistake {
    return if mistake.line is some(line) { "{line}: {mistake.message}" } else { mistake.message }
  }

  "accepted"
}

// The line that's added to the arm is line 5.
fn refusal_after_arm(text: Str) -> Text { refusal("{arm}{text}") }

// The pose begins on line 5, and the line that's added to it is line 7.
fn refusal_in_pose(text: Str) -> Text {
  refusal("{arm}pose p\nshoulder at 0 0 0 axis 0 0 1\n{text}")
}

// Links, joints, motors and poses.

test "reads links, joints, motors and poses" {
  text = "{arm}pose half out\n reach axis 0.5 1/3 0\n shoulder at 1 -2/4 0.75 axis 0 0 -7\n"
  spaced = text.replace(" ", each(" ", "\t"))
  description = read(each(spaced, spaced.replace("\n", "\r\n"), "\u{feff}{spaced}"))
  expect description.mechanism.links == ["base", "upper", "hand"]
  expect description.mechanism.joints == [
    Joint { name: "shoulder", kind: :hinge, from: 0, to: 1 },
    Joint { name: "reach", kind: :slider, from: 1, to: 2, is_motor: true },
  ]

  [pose] = description.poses else panic("there's one pose")
  expect pose.name == "half out"
  expect "{pose.placements[0].position}" == "[1, -1/2, 3/4]"
  expect "{pose.placements.map(placement => placement.axis)}" == "[[0, 0, -1], [3, 2, 0]]"
}

// Lists the names in any order, on one line or several.
fn name_lines(edit rng: random.Rng, keyword: Str, take names: List<Text>) -> Text {
  rng.shuffle(edit names)
  per_line = rng.between(1, names.size + 1)
  var text = ""
  for index, name in names {
    text += if index % per_line == 0 { "\n{keyword} {name}" } else { " {name}" }
  }

  text + "\n"
}

// Places the joints in any order. Each pose has its own positions and axes.
fn pose_lines(edit rng: random.Rng, joints: [SampleJoint], number: Int) -> Text {
  var lines = List.filled_by(joints.size, index => {
    place = joints[(index + number) % joints.size]
    position = place.sixths.map(part => "{part}/6").join(" ")
    at = if joints[index].is_hinge or index % 2 == 0 { "at {position}" } else { "" }
    "J{index} {at} axis {place.axis.map(part => "{part}").join(" ")}\n"
  })

  rng.shuffle(edit lines)
  "pose {number}\n{lines.join("")}"
}

test "every link, motor and placement is read, however they're ordered and grouped" (seed: u64) {
  sample = model.sample(seed)
  var rng = random.new(seed), motors = List<Text>()
  var text = name_lines(edit rng, "links", List.filled_by(sample.link_count, link => "L{link}"))
  for index, joint in sample.joints {
    text += "{if joint.is_hinge { "hinge" } else { "slider" }} J{index} L{joint.from} L{joint.to}\n"
    if joint.is_motor { motors.push("J{index}") }
  }

  text += name_lines(edit rng, "motors", motors)
  pose_count = rng.between(1, 5)
  for number in 0..pose_count { text += pose_lines(edit rng, sample.joints, number) }

  Description { mechanism, poses } = read(text)
  expect mechanism.links.size == sample.link_count and mechanism.joints.size == sample.joints.size
  expect poses.map(pose => pose.name) == List.filled_by(pose_count, number => "{number}")
  for index, joint in mechanism.joints {
    given = sample.joints[index]
    expect joint.name == "J{index}" and joint.is_motor == given.is_motor
    expect (joint.kind == :hinge) == given.is_hinge
    expect mechanism.links[joint.from] == "L{given.from}"
    expect mechanism.links[joint.to] == "L{given.to}"
    for number, pose in poses {
      place = sample.joints[(index + number) % sample.joints.size]
      Placement { position, axis, .. } = pose.placements[index]
      common = place.axis[0].gcd(place.axis[1]).gcd(place.axis[2])
      expect "{axis}" == "{place.axis.map(part => part / common)}"
      if not given.is_hinge { continue }
      expect position == place.sixths.filter_map(part => fraction.parse("{part}/6"))
    }
  }
}

test refusal {
  ""                       => "there's no joint"
  "links a b\nhinge A a b" => "there's no pose"
  "links"                  => "1: expected `links NAME...`"
  "links a a"              => "1: there's already a link a"
  "links pose"             => "1: pose is a keyword, so it can't be a name"
  "links 2a"               => "1: 2a isn't a name, which is a letter and then letters, digits, _ or -"
  "links a\u{1b}"          => "1: the line has a control character"
  "links a\rb"             => "1: this line has a line break that isn't LF or CR LF"
  "links a\u{c}b"          => "1: this line has a line break that isn't LF or CR LF"
  "# one\r# two"           => "1: this line has a line break that isn't LF or CR LF"
  ['\n', 0xff]             => "2: the line isn't UTF-8"
}

test refusal_after_arm {
  "ball B base hand"      => "5: expected links, hinge, slider, motors, ground, point or pose"
  "hinge B base"          => "5: expected `hinge NAME LINK LINK`"
  "slider B"              => "5: expected `slider NAME LINK LINK`"
  "motors"                => "5: expected `motors JOINT...`"
  "hinge B base foot"     => "5: there's no link foot above this line"
  "hinge B base base"     => "5: B joins the link base to itself"
  "hinge reach base hand" => "5: there's already a joint reach"
  "motors elbow"          => "5: there's no joint elbow above this line"
  "motors reach"          => "5: reach already has a motor"
  "links foot"            => "5: no joints connect foot to base"
  "pose"                  => "5: expected `pose NAME`"
  "pose p"                => "5: this pose doesn't place shoulder"
}

test refusal_in_pose {
  "reach at 1 2 3 axis 1 0 0" => "accepted"
  "reach axis 1 0"            => "7: expected `reach axis X Y Z`"
  "reach axis 0 0/3 0.0"      => "7: the axis is zero, so it has no direction"
  "reach axis 1/0 0 0"        => "7: 1/0 isn't a number such as 12, -0.25 or 3/4"
  "elbow axis 1 0 0"          => "7: there's no joint elbow"
  "shoulder axis 1 0 0"       => "7: this pose already places shoulder"
  "motors shoulder"           => "7: `motors` has to come before the first pose"
  "reach axis 1 0 0\npose q"  => "8: this pose doesn't place shoulder"
}

test "a hinge needs a position" {
  expect refusal_after_arm("pose p\nshoulder axis 0 0 1")
    == "6: expected `shoulder at X Y Z axis X Y Z`"
}

// Lists of names and a pose's name can have any number of words. No other line can.
test "a joint or a placement with a word added, left out or misspelled is refused" {
  for index, line in valid_lines {
    words = line.words().map(word => copy word)
    if words[0] is "links" | "motors" | "pose" { continue }
    var versions: List<List<Text>> = [words + ["0"], words + ["a"]]
    for at in 0..words.size {
      versions.push(words[..at] + words[at + 1..])
      versions.push(words[..at] + ["{words[at]}*"] + words[at + 1..])
    }

    for version in versions {
      var lines = copy valid_lines
      lines[index] = version.join(" ")
      expect refusal(lines.join("\n")).starts_with("{index + 1}: ")
    }
  }
}

type LinkNumber = Int where 0 <= it < 5

test "a mechanism is accepted exactly when joints connect all its links" (
  pairs: List<(LinkNumber, LinkNumber)>,
) {
  var ends: List<(Int, Int)> = [(0, 1)]
  for (from, to) in pairs {
    if from != to { ends.push((from, to)) }
  }

  var text = "links L0 L1 L2 L3 L4\n", pose = "pose p\n", reached = Set.of([0])
  for index, (from, to) in ends {
    text += "slider J{index} L{from} L{to}\n"
    pose += "J{index} axis 1 0 0\n"
  }

  for _ in 0..5 {
    for (from, to) in ends {
      if reached.has(from) or reached.has(to) { reached.extend([from, to]) }
    }
  }

  loose = [1, 2, 3, 4].first_where(link => not reached.has(link))
  expect refusal(text + pose)
    == if loose is some(link) { "1: no joints connect L{link} to L0" } else { "accepted" }
}

// Which of several mistakes is reported.

test "a mistake is reported ahead of a bad character on a later line" {
  bad_line: List<u8> = each(concat(["links c\u{1b}"]), concat(["pose ", [0xff]]))
  expect refusal(concat(["links a b\nhinge A a a\n\n\n", bad_line]))
    == "2: A joins the link a to itself"
}

test "a pose's repeated name is reported ahead of a mistake inside it" {
  expect refusal_in_pose("reach axis 1 0 0\npose p\nelbow axis 1 0 0")
    == "8: there's already a pose p"
}

test "what's missing is noticed where the declarations or the pose end" {
  expect refusal_after_arm("links foot\nmotors elbow")
    == "6: there's no joint elbow above this line"
  expect refusal_after_arm("links foot\npose \u{1b}") == "5: no joints connect foot to base"
  expect refusal_in_pose("raech axis 1 0 0") == "7: there's no joint raech"
  expect refusal_in_pose("pose q\u{1b}") == "5: this pose doesn't place reach"
}

fn wrong_versions(index: Size) -> List<List<u8>> {
  (right, wrong) = slips[index]
  wrong.map(line => concat([line]))
    + [concat([right, "\u{7}"]), concat([right, " ", [0xff]]), concat(["# a note\r", right])]
}

test "of any two mistakes, the one on the earlier line is reported" {
  valid = valid_lines.map(line => concat([line]))
  expect refusal(valid.join("\n")) == "accepted"
  for first in 0..slips.size {
    for first_slip in wrong_versions(first) {
      var once = copy valid
      once[first] = first_slip
      expected = refusal(once.join("\n"))
      expect expected.starts_with("{first + 1}: ")
      for second in first + 1..slips.size {
        for second_slip in wrong_versions(second) {
          var twice = copy once
          twice[second] = second_slip
          expect refusal(twice.join("\n")) == expected
        }
      }
    }
  }
}

// Names.

fn is_name(name: Str) -> Bool {
  as_link = refusal("links {name} b\nslider S {name} b\npose p\nS axis 1 0 0")
  as_joint = refusal("links a b\nslider {name} a b\npose p\n{name} axis 1 0 0")
  as_point = refusal(
    "links a b\nslider S a b\nground a\npoint {name} b\npose p\nS axis 1 0 0\n{name} at 0 0 0"
  )
  expect as_point.replace("4: ", "2: ") == as_joint
  expect as_link.starts_with("1: {name} is") == as_joint.starts_with("2: {name} is")
  expect (as_link == "accepted") == (as_joint == "accepted")
  as_link == "accepted"
}

test "a name is a letter and then letters, digits, _ or -, and isn't a keyword" {
  expect is_name(each("x", "left_arm-2", "épaule", "рычаг", "Pose", "at", "axis"))
  expect not is_name(each("links", "hinge", "slider", "motors", "pose", "2x", "_x", "-x"))
  for code in u8('!')..=u8('~') {
    if code == '#' { continue }
    is_allowed = code.is_letter() or code.is_digit() or code is '_' | '-'
    expect is_name("x{Char(code)}") == is_allowed
  }
}

test "a joint can't be named none" {
  expect refusal("links a b\nslider none a b\nmotors none\npose p\nnone axis 1 0 0")
    == "2: none is what the report calls an empty list, so it can't be a name"
}

test "no word is reserved for points and loads" {
  expect is_name(each("ground", "point", "force", "torque"))
}

test "`latched` can be a name, and latches nothing as one" {
  expect is_name("latched")
  start = "links a b\nslider latched a b\npose latched\nlatched"
  expect not read("{start} axis 1 0 0").poses[0].placements[0].is_latched
  expect read("{start} axis 1 0 0 latched").poses[0].placements[0].is_latched
  expect refusal(start + each("", " latched")) == "4: expected `latched axis X Y Z`"
}

test "a name may have accents and vowel signs" {
  expect is_name(each("e\u{301}paule", "कोहनी", "ข้อศอก"))
  expect not is_name(each("\u{301}e", "x\u{fe0f}", "x\u{34f}", "x\u{200b}"))
}

test "two poses can't share a name" {
  pose = "pose p\nshoulder at 0 0 0 axis 0 0 1\nreach axis 1 0 0\n"
  expect refusal_after_arm(pose.repeat(2)) == "8: there's already a pose p"
}

test "two poses can't share a name by typing its accent in two ways" {
  pose = "shoulder at 0 0 0 axis 0 0 1\nreach axis 1 0 0\n"
  expect refusal_after_arm("pose pli\u{e9}\n{pose}pose plie\u{301}\n{pose}")
    == "8: there's already a pose pli\u{e9}"
}

test "a letter is the same in every name, whether it's typed whole or in parts" {
  for code in 0x80..=0x10ffff {
    letter = Char.of(u32(code)) else continue
    (whole, parts) = ("{letter}", unicode.nfd("{letter}"))
    if not unicode.is_letter(letter) or parts == whole { continue }
    plain = "links N b\nslider N N b\nmotors N\npose N\nN axis 1 0 0"
    mixed =
      "links {whole} b\nslider {parts} {parts} b\nmotors {whole}\npose {parts}\n{whole} axis 1 0 0"
    expect refusal(mixed) == "accepted"
    expect read(mixed) == read(plain.replace("N", whole))
    expect refusal("links {whole} {parts}").starts_with("1: there's already a link")
  }
}

// Comments and line endings.

test "a comment begins at the first #, and may hold any bytes but a line break" {
  comment = each(concat(["# one # two"]), concat(["#\u{1b}", [0xff, 0x85]]))
  lines = valid_lines.map(line => concat([line, comment]))
  expect read(concat([comment, "\n", lines.join("\n")])) == read(valid_lines.join("\n"))
}

// An editor shows each of these descriptions with two poses, or with a motor.
test "text after a carriage return isn't lost in a comment or a pose's name" {
  slider = "links a b\nslider S a b\n"
  message = "this line has a line break that isn't LF or CR LF"
  expect refusal("{slider}pose p\nS axis 1 0 0\n# flat\rpose q\rS axis 0 1 0\r") == "5: {message}"
  expect refusal("{slider}# the drive\rmotors S\npose p\nS axis 1 0 0\n") == "3: {message}"
  expect refusal("{slider}pose p\rS axis 1 0 0\rpose q\nS axis 0 1 0\n") == "3: {message}"
}

// All that Unicode counts as the end of a line.
table Ending          | text: Str {
  lf                  | "\n"
  cr_lf               | "\r\n"
  cr                  | "\r"
  vertical_tab        | "\u{b}"
  form_feed           | "\u{c}"
  next_line           | "\u{85}"
  line_separator      | "\u{2028}"
  paragraph_separator | "\u{2029}"
}

// Some lines in a row get another ending, as if they'd been pasted in from another file.
test "whatever ends its lines, a description is read whole or refused" {
  ending = each(Ending.all)
  layout = each("LINE", "LINE # a note", "# a note\nLINE")
  lines = valid_lines.flat_map(valid => layout.replace("LINE", valid).lines().map(line => "{line}"))
  whole = read(lines.join("\n"))
  for start in 0..lines.size {
    for end in start..=lines.size {
      var text = ""
      for index, line in lines {
        text += line + if start <= index < end { ending.text } else { "\n" }
      }

      found = read(text) catch _ {
        expect ending is not :lf | :cr_lf
        continue
      }

      expect found == whole
    }
  }
}

test "a carriage return or a form feed at either end of a line is only a space" {
  space = each("\r", "\r\r", "\u{c}")
  comment = each("", " # a note")
  expect read(valid_lines.map(line => "{space}{line}{comment}{space}\n{space}\n").join(""))
    == read(valid_lines.join("\n"))
}

// Points and loads.

test "reads the ground and the points, which a pose places in any order" {
  description = read("""
    {arm}point tip hand
    ground upper
    point base base
    pose p
    base at 4 5 6
    reach axis 1 0 0
    tip at 1 -2/4 0.75
    shoulder at 0 0 0 axis 0 0 1
    """)

  expect description.mechanism.ground == 1
  expect description.mechanism.points
    == [Point { name: "tip", link: 2 }, Point { name: "base", link: 0 }]
  expect "{description.poses[0].sites.map(site => site.position)}" == "[[1, -1/2, 3/4], [4, 5, 6]]"
}

// The point is on line 5, and the line that's added after it is line 6.
fn refusal_after_point(text: Str) -> Text { refusal_after_arm("point tip hand\n{text}") }

const no_ground = "points need a ground, so name the fixed link with `ground LINK`"

test refusal_after_point {
  "ground"                   => "6: expected `ground LINK`"
  "ground base hand"         => "6: expected `ground LINK`"
  "ground foot"              => "6: there's no link foot above this line"
  "ground base\nground base" => "7: there's already a ground"
  "point hub"                => "6: expected `point NAME LINK`"
  "point hub base hand"      => "6: expected `point NAME LINK`"
  "point hub foot"           => "6: there's no link foot above this line"
  "point tip base"           => "6: there's already a point tip"
  "point reach base"         => "6: there's already a joint reach"
  "hinge tip base hand"      => "6: there's already a point tip"
  "motors tip"               => "6: tip is a point, so it can't be a motor"
  "links foot"               => "6: no joints connect foot to base"
  "point hub base"           => "5: {no_ground}"
  "pose p\nground base"      => "5: {no_ground}"
  "ground base\npose p"      => "7: this pose doesn't place shoulder"
}

// The pose begins on line 7, and the line that's added to it is line 10.
fn refusal_of_site(text: Str) -> Text {
  refusal_after_point("ground base\npose p\nshoulder at 0 0 0 axis 0 0 1\nreach axis 1 0 0\n{text}")
}

test refusal_of_site {
  "tip at 1 2 3"               => "accepted"
  ""                           => "7: this pose doesn't place tip"
  "tip at 1 2 3\ntip at 1 2 3" => "11: this pose already places tip"
  "tip at 1 2 x"               => "10: x isn't a number such as 12, -0.25 or 3/4"
  "tip at 1 2 3 torque 1 y 3"  => "10: y isn't a number such as 12, -0.25 or 3/4"
  "top at 1 2 3"               => "10: there's no joint or point top"
  "point at 1 2 3"             => "10: there's no joint or point point"
  "point hub base"             => "10: `point` has to come before the first pose"
  "ground base"                => "10: `ground` has to come before the first pose"
}

test "a point's line has a position, then any force and then any torque" {
  line = each(
    "tip",
    "tip at 1 2",
    "tip 1 2 3",
    "tip axis 1 2 3",
    "tip at 1 2 3 axis 0 0 1",
    "tip force 1 2 3",
    "tip at 1 2 3 force",
    "tip at 1 2 3 force 4 5",
    "tip at 1 2 3 torque 4 5 6 7",
    "tip at 1 2 3 force 4 5 6 force 7 8 9",
    "tip at 1 2 3 torque 4 5 6 force 7 8 9",
    "tip at 1 2 3 torque 4 5 6 torque 7 8 9",
    "tip at 1 2 3 force 4 5 6 torque 7 8 9 0",
  )

  expect refusal_of_site(line) == "10: expected `tip at X Y Z [force X Y Z] [torque X Y Z]`"
}

fn load_of(words: Str) -> Text {
  joints = "shoulder at 0 0 0 axis 0 0 1\nreach axis 1 0 0"
  description = read("{arm}ground base\npoint tip hand\npose p\n{joints}\ntip at 1 2 3 {words}")
  site = description.poses[0].sites[0]
  "{site.force} {site.torque} {site.is_loaded}"
}

test load_of {
  ""                            => "[0, 0, 0] [0, 0, 0] false"
  "force 0 0 0"                 => "[0, 0, 0] [0, 0, 0] true"
  "force 4 -6 0.5"              => "[4, -6, 1/2] [0, 0, 0] true"
  "torque 4 -6 8"               => "[0, 0, 0] [4, -6, 8] true"
  "force 4 5 6 torque 7 8 -9/6" => "[4, 5, 6] [7, 8, -3/2] true"
}

// Latches.

fn latches_of(shoulder: Str, reach: Str) -> List<Bool> {
  description = read("{arm}pose p\nreach {reach}\nshoulder at 0 0 0 axis 0 0 1 {shoulder}")
  description.poses[0].placements.map(placement => placement.is_latched)
}

test latches_of {
  "", "axis 1 0 0"                         => [false, false]
  "latched", "axis 1 0 0"                  => [true, false]
  "# latched", "axis 1 0 0 latched # note" => [false, true]
  "latched", "at 1 2 3 axis 1 0 0 latched" => [true, true]
}

// The line with `latched` put before each of its words but the first, and in place of each.
fn with_stray_latch(line: Str) -> List<Text> {
  words = line.words().map(word => copy word)
  var versions = List<Text>()
  for at in 1..words.size {
    versions.push((words[..at] + ["latched"] + words[at..]).join(" "))
    if at + 1 < words.size {
      versions.push((words[..at] + ["latched"] + words[at + 1..]).join(" "))
    }
  }

  versions
}

test "a joint's line has `latched` once, and last" {
  line = each("reach axis 1 0 0", "reach at 1 2 3 axis 1 0 0") + each("", " latched")
  for version in with_stray_latch(line) {
    expect refusal_in_pose(version) == "7: `latched` has to come once, and last"
  }
}

test "a latched joint still has to be placed" {
  expect refusal_in_pose(
    each("reach latched", "reach axis 1 0 latched", "reach axis 1 0 0 Latched")
  ) == "7: expected `reach axis X Y Z`"
  expect refusal_in_pose("reach axis 0 0 0 latched")
    == "7: the axis is zero, so it has no direction"
  expect refusal_in_pose("reach axis 1 0 0\nlatched") == "8: there's no joint latched"
  expect refusal_after_arm("pose p\nshoulder axis 0 0 1 latched")
    == "6: expected `shoulder at X Y Z axis X Y Z`"
}

test "a point can't be latched" {
  line = "tip at 1 2 3{each("", " force 4 5 6")}{each("", " torque 7 8 9")}"
  for version in with_stray_latch(line) + ["{line} latched"] {
    expect refusal_of_site(version) == "10: tip is a point, so it can't be latched"
  }
}

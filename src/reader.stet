// Reads the description of a mechanism and its poses. README.md gives the format.
import graph
import unicode
import ./fraction { Fraction }
import ./mechanism {
  Axis, Description, Joint, Kind, Mechanism, Placement, Point, Pose, Site, Triple,
}

// Something that's wrong with a description. It has no line if it's about the whole of it.
pub data Mistake { line: Int?, message: Text }

type Line { number: Int, words: List<Text>, is_utf8: Bool, has_stray_break: Bool }

fn Line.mistake(self, take message: Text) -> Mistake { Mistake { line: @number, message } }

// Each line is checked as it's reached, so that a mistake on an earlier one is reported first.
fn Line.check_characters(self) {
  if not @is_utf8 { fail @mistake("the line isn't UTF-8") }
  if @has_stray_break {
    fail @mistake("this line has a line break that isn't LF or CR LF")
  }

  if @words.any(word => word.char_list().any(letter => letter.is_unsafe_to_print())) {
    fail @mistake("the line has a control character")
  }
}

// `ground` and `point` aren't among these, since descriptions had them as names before they had
// points. Nor is `latched`.
const keywords: List<Text> = ["links", "hinge", "slider", "motors", "pose"]

pub fn read(bytes: [u8]) -> Description {
  // Nothing is left out of a pose.
  claim if succeeds {
    result.mechanism.joints.size > 0 and result.poses.size > 0 and every pose in result.poses {
      pose.placements.size == result.mechanism.joints.size
        and pose.sites.size == result.mechanism.points.size
    }
  }

  lines = split_lines(bytes)
  starts = pose_starts(lines)
  mechanism = read_mechanism(lines[..starts.first() else lines.size])
  if starts.is_empty() { fail Mistake { line: none, message: "there's no pose" } }

  var poses = List<Pose>(), names = Set<Text>()
  for index, start in starts {
    heading = lines[start]
    name = read_pose_name(heading)
    if names.has(name) { fail heading.mistake("there's already a pose {name}") }
    names.add(name)
    body = lines[start + 1..starts.get(index + 1) else lines.size]
    poses.push(read_pose(mechanism, name, heading, body))
  }

  Description { mechanism, poses }
}

// Leaves out comments and blank lines. A line with no words is kept only to be refused.
fn split_lines(bytes: [u8]) -> List<Line> {
  var lines = List<Line>(), number = 0
  for raw in (bytes.strip_prefix("\u{feff}") else bytes).split('\n') {
    number += 1
    (content, _) = raw.cut('#')

    // An accented letter can be typed whole or in parts, and looks the same either way.
    words = content.words().map(word => unicode.nfc(word.utf8_lossy()))
    has_stray_break = raw.trim().utf8_lossy().char_list().any(letter => is_line_break(letter))
    if words.is_empty() and not has_stray_break { continue }
    lines.push(Line { number, words, is_utf8: content.utf8() is not none, has_stray_break })
  }

  lines
}

// Some editors begin a new line after one of these and others don't, so what follows it may or may
// not be meant as part of a comment or a pose's name.
fn is_line_break(letter: Char) -> Bool {
  letter is '\r' | '\u{b}' | '\u{c}' | '\u{85}' | '\u{2028}' | '\u{2029}'
}

fn pose_starts(lines: [Line]) -> List<Size> {
  var starts = List<Size>()
  for index, line in lines {
    if line.words is ["pose", ..] { starts.push(index) }
  }

  starts
}

// What has been declared so far, by name.
type Parts {
  links: Map<Text, Link> = Map(),
  joints: Map<Text, Joint> = Map(),
  ground: Size? = none,
  points: Map<Text, Point> = Map(),
  first_point_line: Int? = none,
}

type Link { index: Size, line: Int }

fn read_mechanism(lines: [Line]) -> Mechanism {
  var parts = Parts {}
  for line in lines {
    line.check_characters()
    match line.words {
      ["links", _, ..] => for name in line.words[1..] { parts.add_link(line, name) }
      ["motors", _, ..] => for name in line.words[1..] { parts.add_motor(line, name) }
      ["hinge", name, from, to] => parts.add_joint(line, :hinge, name, from, to)
      ["slider", name, from, to] => parts.add_joint(line, :slider, name, from, to)
      ["ground", link] => parts.set_ground(line, link)
      ["point", name, link] => parts.add_point(line, name, link)
      else => fail line.mistake("expected {expected_declaration(line.words[0])}")
    }
  }

  if parts.joints.is_empty() { fail Mistake { line: none, message: "there's no joint" } }
  parts.check_connected()
  if parts.ground is none and parts.first_point_line is some(line) {
    fail Mistake {
      line,
      message: "points need a ground, so name the fixed link with `ground LINK`",
    }
  }

  Mechanism {
    links: parts.links.keys(),
    joints: parts.joints.values(),
    ground: parts.ground,
    points: parts.points.values(),
  }
}

table expected_declaration(first_word: Str) -> Str {
  "links"  => "`links NAME...`"
  "hinge"  => "`hinge NAME LINK LINK`"
  "slider" => "`slider NAME LINK LINK`"
  "motors" => "`motors JOINT...`"
  "ground" => "`ground LINK`"
  "point"  => "`point NAME LINK`"
  else     => "links, hinge, slider, motors, ground, point or pose"
}

fn Parts.add_link(edit self, line: Line, name: Str) {
  check_name(line, name)
  if @links.has(name) { fail line.mistake("there's already a link {name}") }
  link = Link { index: @links.size, line: line.number }
  @links[name] = link
}

fn Parts.add_joint(edit self, line: Line, kind: Kind, name: Str, from: Str, to: Str) {
  @check_new_name(line, name)
  (first, second) = (@link_index(line, from), @link_index(line, to))
  if first == second { fail line.mistake("{name} joins the link {from} to itself") }
  @joints[name] = Joint { name, kind, from: first, to: second }
}

fn Parts.set_ground(edit self, line: Line, link: Str) {
  if @ground is not none { fail line.mistake("there's already a ground") }
  @ground = @link_index(line, link)
}

fn Parts.add_point(edit self, line: Line, name: Str, link: Str) {
  @check_new_name(line, name)
  point = Point { name, link: @link_index(line, link) }
  @points[name] = point
  if @first_point_line is none { @first_point_line = line.number }
}

// A pose places joints and points by name alone, so the two can't share one.
fn Parts.check_new_name(self, line: Line, name: Str) {
  check_name(line, name)
  if @joints.has(name) { fail line.mistake("there's already a joint {name}") }
  if @points.has(name) { fail line.mistake("there's already a point {name}") }
}

fn Parts.link_index(self, line: Line, name: Str) -> Size {
  link = @links.get(name) else fail line.mistake("there's no link {name} above this line")
  link.index
}

fn Parts.add_motor(edit self, line: Line, name: Str) {
  if @points.has(name) {
    fail line.mistake("{name} is a point, so it can't be a motor")
  }

  edit joint = @joints.get(name) else fail line.mistake("there's no joint {name} above this line")
  if joint.is_motor { fail line.mistake("{name} already has a motor") }
  joint.is_motor = true
}

// A loose link could drift while every joint stood still, so no verdict on it would be honest.
fn Parts.check_connected(self) {
  var groups = graph.UnionFind.new()
  for _, joint in @joints { _ = groups.union(joint.from, joint.to) }
  for name, link in @links {
    if groups.find(link.index) != groups.find(0) {
      fail Mistake { line: link.line, message: "no joints connect {name} to {@links.keys()[0]}" }
    }
  }
}

// Names are printed in formulas, where they mustn't look like numbers or operators.
fn check_name(line: Line, name: Str) {
  if keywords.has(name) {
    fail line.mistake("{name} is a keyword, so it can't be a name")
  }

  if name == "none" {
    fail line.mistake("none is what the report calls an empty list, so it can't be a name")
  }

  letters = name.char_list()
  is_name = unicode.is_letter(letters[0]) and letters.all(letter => can_continue_name(letter))
  if not is_name {
    fail line.mistake("{name} isn't a name, which is a letter and then letters, digits, _ or -")
  }
}

fn can_continue_name(letter: Char) -> Bool {
  unicode.is_letter(letter) or is_visible_mark(letter) or letter is '0'..='9' | '_' | '-'
}

// An accent or a vowel sign, which many languages can't write a word without.
fn is_visible_mark(letter: Char) -> Bool {
  unicode.category(letter) is :nonspacing_mark | :spacing_mark
    and not unicode.is_default_ignorable(letter)
}

fn read_pose_name(heading: Line) -> Text {
  heading.check_characters()
  name = heading.words[1..].join(" ")
  if name.is_empty() { fail heading.mistake("expected `pose NAME`") }
  name
}

fn read_pose(mechanism: Mechanism, name: Str, heading: Line, lines: [Line]) -> Pose {
  kinds = Map.of(mechanism.joints, joint => (joint.name, joint.kind))
  points = Set.of(mechanism.points.map(point => point.name))
  var placements = Map<Text, Placement>(), sites = Map<Text, Site>()
  for line in lines {
    line.check_characters()
    word = line.words[0]
    if placements.has(word) or sites.has(word) {
      fail line.mistake("this pose already places {word}")
    }

    if kinds.get(word) is some(kind) {
      placements[word] = read_placement(line, kind)
    } else if points.has(word) {
      sites[word] = read_site(line)
    } else if keywords.has(word) or line.words is ["ground", _] | ["point", _, _] {
      fail line.mistake("`{word}` has to come before the first pose")
    } else {
      fail line.mistake(
        "there's no {if points.is_empty() { "joint" } else { "joint or point" }} {word}"
      )
    }
  }

  Pose {
    name,
    placements: mechanism.joints.map(joint => take_placed(edit placements, joint.name, heading)),
    sites: mechanism.points.map(point => take_placed(edit sites, point.name, heading)),
  }
}

fn take_placed<T>(edit placed: Map<Text, T>, name: Str, heading: Line) -> T {
  placed.swap_remove(name) else fail heading.mistake("this pose doesn't place {name}")
}

fn read_site(line: Line) -> Site {
  if line.words[1..].has("latched") {
    fail line.mistake("{line.words[0]} is a point, so it can't be latched")
  }

  (has_force, has_torque) = match line.words {
    [_, "at", _, _, _] => (false, false)
    [_, "at", _, _, _, "force", _, _, _] => (true, false)
    [_, "at", _, _, _, "torque", _, _, _] => (false, true)
    [_, "at", _, _, _, "force", _, _, _, "torque", _, _, _] => (true, true)
    else => fail line.mistake("expected `{line.words[0]} at X Y Z [force X Y Z] [torque X Y Z]`")
  }

  Site {
    position: read_triple(line, 2),
    force: if has_force { read_triple(line, 6) } else { zeros() },
    torque: if has_torque { read_triple(line, line.words.size - 3) } else { zeros() },
    is_loaded: has_force or has_torque,
  }
}

fn zeros() -> Triple { List.filled(3, Fraction.zero()) }

fn read_placement(line: Line, kind: Kind) -> Placement {
  is_latched = line.words is [_, .., "latched"]
  words = if is_latched { line.words[..line.words.size - 1] } else { line.words[..] }
  if words[1..].has("latched") { fail line.mistake("`latched` has to come once, and last") }
  match words {
    [_, "at", _, _, _, "axis", _, _, _] => {
      Placement { position: read_triple(line, 2), axis: read_axis(line, 6), is_latched }
    }
    [_, "axis", _, _, _] if kind == :slider => {
      Placement { position: zeros(), axis: read_axis(line, 2), is_latched }
    }
    else => fail line.mistake("expected `{line.words[0]} {expected_placement(kind)}`")
  }
}

table expected_placement(kind: Kind) -> Str {
  :hinge  => "at X Y Z axis X Y Z"
  :slider => "axis X Y Z"
}

// Reads the three numbers that begin at the word `start`.
fn read_triple(line: Line, start: Size) -> Triple {
  line.words[start..start + 3].map(word => {
    fraction.parse(word) else fail line.mistake("{word} isn't a number such as 12, -0.25 or 3/4")
  })
}

fn read_axis(line: Line, start: Size) -> Axis {
  direction = fraction.whole_ratios(read_triple(line, start))
  Axis.of(direction) else fail line.mistake("the axis is zero, so it has no direction")
}

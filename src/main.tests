// These tests run the real main on a simulated machine.
import server/scenarios { CommandResult, run_command, start_command }

// Each test/reports/NAME.out is the report on NAME.txt, which is beside it or in examples/.
const reports = embed "../test/reports/"
const examples = embed "../examples/"

fn file(name: Str) -> Text {
  files = reports[..] + examples
  (_, bytes) = files.first_where(((other, _)) => other == name) else panic("there's no {name}")
  bytes.utf8_lossy()
}

// A description with no report is listed too, so that it fails the test.
fn report_names() -> List<Text> {
  Set.of(reports.map(((name, _)) => "{name.cut('.').0}")).keys()
}

fn with_tool(description: Str, scene: fn()) {
  scenarios.run(main, autostart: false, files: [("mechanism.txt", "{description}")], scene)
}

test "prints each report in test/reports, from a file or standard input" with scenarios {
  name = each(report_names())
  description = file("{name}.txt")
  expected = CommandResult { stdout: file("{name}.out") }
  with_tool(description, () => {
    expect run_command("mechanism.txt") == expected
    expect run_command("", input: description) == expected
    expect run_command("-", input: description) == expected
  })
}

const arm = "links base arm\nhinge elbow base arm\nmotors elbow\n"
const elbow = "  elbow at 0 0 0 axis 0 0 1\n"
const door = "links wall door\nhinge pivot wall door\nground wall\npoint knob door\npose shut\n"

test "a mistake stops the whole report, even if it's in the last pose" with scenarios {
  (description, message) = each(
    ("", "there's no joint"),
    (
      "links a b\nslider S a b\n# the drive\rmotors S\npose p\n  S axis 1 0 0\n",
      "line 3: this line has a line break that isn't LF or CR LF",
    ),
    (
      "links base arm\nhinge elbow base arm\npoint tip arm\nlinks spare\npose p\n"
        + "  elbow at 0 0 0 axis 0 0 0\n",
      "line 4: no joints connect spare to base",
    ),
    ("{file("four-bar.txt")}pose empty\n", "line 20: this pose doesn't place A"),
    (
      "{arm}point tip arm\npoint hub arm\npose p\n{elbow}  tip at 1 0 0\n  hub at 0 0 0\n",
      "line 4: points need a ground, so name the fixed link with `ground LINK`",
    ),
    (
      "{arm}ground base\npoint tip arm\npose p\n{elbow}  tip at 1 0 0\npose q\n{elbow}",
      "line 9: this pose doesn't place tip",
    ),
    ("{arm}ground base\npoint elbow arm\npose p\n{elbow}", "line 5: there's already a joint elbow"),
    (
      "{door}  pivot at 0 0 0 axis 0 0 1\n  knob at 1 0 1 latched\n",
      "line 7: knob is a point, so it can't be latched",
    ),
    (
      "{door}  pivot at 0 0 0 latched axis 0 0 1\n  knob at 1 0 1\n",
      "line 6: `latched` has to come once, and last",
    ),
  )

  with_tool(description, () => {
    expect run_command("", input: description)
      == CommandResult { exit_code: 1, stderr: "freedoms: {message}\n" }
  })
}

test "a wrong command line exits with 2" with scenarios {
  with_tool("", () => {
    name = each("x", "absent.txt")
    expect run_command(name)
      == CommandResult { exit_code: 2, stderr: "freedoms: \"{name}\": no such file or folder\n" }
    expect run_command("--nonsense").exit_code == 2
    expect run_command("--help").stdout.contains("hinge shoulder ground arm")
  })
}

test "the help's example has a latch, a point and a load, and can be run" with scenarios {
  with_tool("", () => {
    help = run_command("--help").stdout
    example = help.split_text("\n\n").list()[1]
    output = run_command("", input: example).stdout
    expect output.contains("\n  Latched: shoulder\n")
    expect output.ends_with("\n  Loads: balanced\n    shoulder = -21\n    reach = 0\n")
  })
}

const readme: [u8] = embed "../README.md"

test "README.md shows the crank's description and its report, whole" {
  lines = file(each("crank.txt", "crank.out")).lines()
  block = lines.map(line => if line.is_empty() { "\n" } else { "    {line}\n" }).join("")
  expect readme.contains("\n\n{block}\n")
}

test "a reader that goes away ends the tool with 141" with scenarios {
  with_tool(file("four-bar.txt"), () => {
    process = start_command("mechanism.txt")
    process.close_output()
    expect process.wait_for_exit(1m) == 141
  })
}

// Changes one byte of a valid description, or cuts it short there.
test "a damaged description is refused or analyzed, with no panic" (position: u16, new_byte: u8?) {
  var input = file(each("four-bar.txt", "piston.txt", "stowed-arm.txt")).into_bytes()
  index = Int(position) % input.size
  if new_byte is some(byte) { input[index] = byte } else { input.truncate(index) }
  description = reader.read(input) catch _ { return }
  expect report.of(description).count("this pose alone") == description.poses.size
}

fn outline(description: Str) -> List<Text> {
  starts = ["Freedoms by", "Pose", "Independent", "Redundant"]
  text = report.of(reader.read(description))
  text.lines()
    .map(line => "{line.trim()}")
    .filter(line => starts.any(start => line.starts_with(start)))
}

test "a Sarrus linkage moves although its count is 0, and wobbles when straight unless latched" {
  expect outline(file("rover-mast.txt")) == [
    "Freedoms by counting joints: 0",
    "Pose half raised: controlled",
    "Independent motions: 1",
    "Redundant constraints: 1",
    "Pose fully raised: NOT CONTROLLED",
    "Independent motions: 2",
    "Redundant constraints: 2",
    "Pose deployed: controlled",
    "Independent motions: 1",
    "Redundant constraints: 2",
  ]
}

test "a Bennett linkage moves only with its exact geometry" {
  expect outline(file("bennett.txt")) == [
    "Freedoms by counting joints: -2",
    "Pose as designed: controlled",
    "Independent motions: 1",
    "Redundant constraints: 3",
    "Pose with a bent hinge: controlled, but locked",
    "Independent motions: 0",
    "Redundant constraints: 2",
  ]
}

// README.md warns of the mistakes in the next two tests, and of those in the reports on
// bent-bennett.txt and no-line-ending.txt.
test "a pose that stretches two links is taken as written" {
  four_bar = file("four-bar.txt")
  expect outline(four_bar).has("Pose folded flat: NOT CONTROLLED")
  expect outline(four_bar.replace("C at 5 0 0", "C at 5 1 0")).has("Pose folded flat: controlled")
}

test "a file that's cut short in a number is taken as written" with scenarios {
  whole = file("rover-mast.txt")
  with_tool(whole, () => {
    expect run_command("", input: whole).stdout.contains("\n    front-foot = -400\n")
    cut = run_command("", input: "{whole.cut_text("-50").0}-5")
    expect cut.exit_code == 0 and cut.stderr == "" and cut.stdout.count("\nPose ") == 1
    expect cut.stdout.ends_with("\n    front-foot = -40\n")
  })
}

// These tests run the real main on a simulated machine.
import server/scenarios { CommandResult, run_command, start_command }

const four_bar: [u8] = embed "../examples/four-bar.txt"
const four_bar_report: [u8] = embed "../test/four-bar.out"

fn with_tool(scene: fn()) {
  scenarios.run(main, autostart: false, files: [("four-bar.txt", four_bar.utf8_lossy())], scene)
}

test "reads a file or standard input" with scenarios {
  with_tool(() => {
    expected = CommandResult { stdout: four_bar_report.utf8_lossy() }
    expect run_command("four-bar.txt") == expected
    expect run_command(each("", "-"), input: four_bar.utf8_lossy()) == expected
  })
}

test "a mistake in the last pose stops the whole report" with scenarios {
  with_tool(() => {
    expect run_command("", input: "{four_bar.utf8_lossy()}pose empty\n")
      == CommandResult { exit_code: 1, stderr: "freedoms: line 20: this pose doesn't place A\n" }
    expect run_command("", input: "")
      == CommandResult { exit_code: 1, stderr: "freedoms: there's no joint\n" }
  })
}

test "a wrong command line exits with 2" with scenarios {
  with_tool(() => {
    expect run_command("x")
      == CommandResult { exit_code: 2, stderr: "freedoms: \"x\": no such file or folder\n" }
    expect run_command("--nonsense").exit_code == 2
    expect run_command("--help").stdout.contains("hinge shoulder ground arm")
  })
}

test "the help's example has a latch, a point and a load, and can be run" with scenarios {
  with_tool(() => {
    help = run_command("--help").stdout
    example = help.split_text("\n\n").list()[1]
    output = run_command("", input: example).stdout
    expect output.contains("\n  Latched: shoulder\n")
    expect output.ends_with("\n  Loads: balanced\n    shoulder = -21\n    reach = 0\n")
  })
}

test "a reader that goes away ends the tool with 141" with scenarios {
  with_tool(() => {
    process = start_command("four-bar.txt")
    process.close_output()
    expect process.wait_for_exit(1m) == 141
  })
}

// Changes one byte of a valid description, or cuts it short there.
test "a damaged description is refused or analyzed, with no panic" (position: u16, new_byte: u8?) {
  var input = each(
    copy four_bar,
    report_file("piston.txt").into_bytes(),
    report_file("stowed-arm.txt").into_bytes(),
  )
  index = Int(position) % input.size
  if new_byte is some(byte) { input[index] = byte } else { input.truncate(index) }
  description = reader.read(input) catch _ { return }
  expect report.of(description).count("this pose alone") == description.poses.size
}

const rover_mast: [u8] = embed "../examples/rover-mast.txt"
const bennett: [u8] = embed "../examples/bennett.txt"

fn outline(description: [u8]) -> List<Text> {
  starts = ["Freedoms by", "Pose", "Independent", "Redundant"]
  text = report.of(reader.read(description))
  text.lines()
    .map(line => "{line.trim()}")
    .filter(line => starts.any(start => line.starts_with(start)))
}

test "a Sarrus linkage moves although its count is 0, and wobbles when straight unless latched" {
  expect outline(rover_mast) == [
    "Freedoms by counting joints: 0",
    "Pose half raised: controlled",
    "Independent motions: 1",
    "Redundant constraints: 1",
    "Pose fully raised: NOT CONTROLLED",
    "Independent motions: 2",
    "Redundant constraints: 2",
    "Pose deployed: controlled",
    "Independent motions: 1",
    "Redundant constraints: 2",
  ]
}

test "a Bennett linkage moves only with its exact geometry" {
  expect outline(bennett) == [
    "Freedoms by counting joints: -2",
    "Pose as designed: controlled",
    "Independent motions: 1",
    "Redundant constraints: 3",
    "Pose with a bent hinge: controlled, but locked",
    "Independent motions: 0",
    "Redundant constraints: 2",
  ]
}

// Each NAME.txt is a description, and NAME.out is its report.
const reports = embed "../test/reports/"

fn report_file(name: Str) -> Text {
  (_, bytes) = reports.first_where(((file, _)) => file == name) else panic("it's in test/reports")
  bytes.utf8_lossy()
}

test "reports on points and loads" with scenarios {
  name = each(
    "mast",
    "piston",
    "motors-in-step",
    "tilted-arm",
    "unreserved-words",
    "four-sliders",
    "dish",
  )
  with_tool(() => {
    expect run_command("", input: report_file("{name}.txt"))
      == CommandResult { stdout: report_file("{name}.out") }
  })
}

test "a mistake about a point stops the whole report" with scenarios {
  arm = "links base arm\nhinge elbow base arm\nmotors elbow\n"
  elbow = "  elbow at 0 0 0 axis 0 0 1\n"
  (rest, message) = each(
    (
      "point tip arm\npoint hub arm\npose p\n{elbow}  tip at 1 0 0\n  hub at 0 0 0\n",
      "line 4: points need a ground, so name the fixed link with `ground LINK`",
    ),
    (
      "ground base\npoint tip arm\npose p\n{elbow}  tip at 1 0 0\npose q\n{elbow}",
      "line 9: this pose doesn't place tip",
    ),
    ("ground base\npoint elbow arm\npose p\n{elbow}", "line 5: there's already a joint elbow"),
  )

  with_tool(() => {
    expect run_command("", input: arm + rest)
      == CommandResult { exit_code: 1, stderr: "freedoms: {message}\n" }
  })
}

test "reports on poses with latches" with scenarios {
  name = each(
    "latched-mast",
    "parked-piston",
    "latched-dead-center",
    "stowed-arm",
    "latched-flap",
    "latched-as-a-name",
    "latched-five-bar",
  )
  with_tool(() => {
    expect run_command("", input: report_file("{name}.txt"))
      == CommandResult { stdout: report_file("{name}.out") }
  })
}

test "a misplaced `latched` stops the whole report" with scenarios {
  door = "links wall door\nhinge pivot wall door\nground wall\npoint knob door\npose shut\n"
  (rest, message) = each(
    (
      "  pivot at 0 0 0 axis 0 0 1\n  knob at 1 0 1 latched\n",
      "line 7: knob is a point, so it can't be latched",
    ),
    (
      "  pivot at 0 0 0 latched axis 0 0 1\n  knob at 1 0 1\n",
      "line 6: `latched` has to come once, and last",
    ),
  )

  with_tool(() => {
    expect run_command("", input: door + rest)
      == CommandResult { exit_code: 1, stderr: "freedoms: {message}\n" }
  })
}

test "reports on a vault, with its hinges in either order" with scenarios {
  name = each("small-vault", "small-vault-reversed")
  with_tool(() => {
    expect run_command("", input: report_file("{name}.txt"))
      == CommandResult { stdout: report_file("{name}.out") }
  })
}

// README.md warns of the mistakes in the next three tests.
test "a rounded axis and a last line with no ending are taken as written" with scenarios {
  name = each("bent-bennett", "no-line-ending")
  with_tool(() => {
    expect run_command("", input: report_file("{name}.txt"))
      == CommandResult { stdout: report_file("{name}.out") }
  })
}

test "a pose that stretches two links is taken as written" {
  expect outline(four_bar).has("Pose folded flat: NOT CONTROLLED")
  expect outline(four_bar.replace("C at 5 0 0", "C at 5 1 0")).has("Pose folded flat: controlled")
}

test "a file that's cut short in a number is taken as written" with scenarios {
  whole = rover_mast.utf8_lossy()
  with_tool(() => {
    expect run_command("", input: whole).stdout.contains("\n    front-foot = -400\n")
    cut = run_command("", input: "{whole.cut_text("-50").0}-5")
    expect cut.exit_code == 0 and cut.stderr == "" and cut.stdout.count("\nPose ") == 1
    expect cut.stdout.ends_with("\n    front-foot = -40\n")
  })
}

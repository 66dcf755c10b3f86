// These tests run the real main on a simulated machine.
import server/scenarios { CommandResult, run_command, start_command }

const four_bar: [u8] = embed "../examples/four-bar.txt"
const four_bar_report: [u8] = embed "../test/four-bar.out"

fn with_tool(scene: fn()) {
  scenarios.run(main, autostart: false, files: [("four-bar.txt", four_bar.utf8_lossy())], scene)
}

test "reads a file or standard input" with scenarios {
  with_tool(() => {
    expected = CommandResult { stdout: four_bar_report.utf8_lossy() }
    expect run_command("four-bar.txt") == expected
    expect run_command(each("", "-"), input: four_bar.utf8_lossy()) == expected
  })
}

test "a mistake in the last pose stops the whole report" with scenarios {
  with_tool(() => {
    expect run_command("", input: "{four_bar.utf8_lossy()}pose empty\n")
      == CommandResult { exit_code: 1, stderr: "freedoms: line 20: this pose doesn't place A\n" }
    expect run_command("", input: "")
      == CommandResult { exit_code: 1, stderr: "freedoms: there's no joint\n" }
  })
}

test "a wrong command line exits with 2" with scenarios {
  with_tool(() => {
    expect run_command("x")
      == CommandResult { exit_code: 2, stderr: "freedoms: \"x\": no such file or folder\n" }
    expect run_command("--nonsense").exit_code == 2
    expect run_command("--help").stdout.contains("hinge shoulder ground arm")
  })
}

test "a reader that goes away ends the tool with 141" with scenarios {
  with_tool(() => {
    process = start_command("four-bar.txt")
    process.close_output()
    expect process.wait_for_exit(1m) == 141
  })
}

// Changes one byte of a valid description, or cuts it short there.
test "a damaged description is refused or analyzed, with no panic" (position: u16, new_byte: u8?) {
  var input = copy four_bar
  index = Int(position) % input.size
  if new_byte is some(byte) { input[index] = byte } else { input.truncate(index) }
  description = reader.read(input) catch _ { return }
  expect report.of(description).count("this pose alone") == description.poses.size
}

// freedoms [FILE]
//
// Reads a mechanism from the named file, or from standard input, and prints how it can move.
import cli
import io
import system
import ./reader
import ./report

// Finds the exact instantaneous freedoms of a mechanism at each of its poses. Describe it like
// this:
//
//     links ground arm hand
//     hinge shoulder ground arm
//     slider reach arm hand
//     motors shoulder reach
//     ground ground  # the link that's fixed
//     point grip hand
//     pose stowed
//       shoulder at 0 0 1/2 axis 0 1 0 latched
//       reach axis 0 0 1
//       grip at 0 0 1
//     pose level
//       shoulder at 0 0 1/2 axis 0 1 0
//       reach axis 1 0 0
//       grip at 2 0 1/2 force 0 0 -10 torque 0 1 0
//
// A joint whose line ends with the word latched can't move in that pose, and its latch bears
// whatever load it has to.
//
// The ground and the points are optional, but points need a ground. Each pose places every point,
// and may give it a force, a torque or both, in that order. The report then says how each point
// moves and whether holding the motors holds it. If a pose has a force or a torque, it also gives
// the effort that each motor needs to balance them, or says that the loads are NOT BALANCED.
// Motors that keep in step can share a load in many ways, so only a sum of their efforts is
// given, such as A - 2*D = 30.
data Options {
  file: cli.FileOrDash?,  // the description, which is read from standard input if it's left out
}

Options is cli.Cli { file as "FILE" }

fn report_error(exit_code: u8, message: Str) -> u8 {
  io.report(exit_code, "freedoms: {system.unquoted_line(message)}")
}

fn print_report(text: Str) {
  claim if succeeds { io.printed() == text.bytes }

  io.with_stdout(add => add(text))
}

fn main() -> u8 {
  // What's printed is the report on all the input that was read, so a refused one gets none.
  claim before print_report(text) {
    any io.Reader.read_all returned bytes {
      any reader.read(given) returned accepted {
        given == bytes
          and any report.of(analyzed) returned written { analyzed == accepted and written == text }
      }
    }
  }

  claim never uses Stdout except [print_report, cli.read, cli.report]

  // Apart from --help, it only exits with 0 once the whole report has been written.
  claim if result == 0 { print_report returned _ or cli.report called }

  options = cli.read<Options>("freedoms") catch e { return cli.report(e) }
  input = io.reader_or_stdin(options.file?.path()).read_all() catch e {
    return report_error(2, "{e}")
  }

  description = reader.read(input) catch mistake {
    place = if mistake.line is some(line) { "line {line}: " } else { "" }
    return report_error(1, "{place}{mistake.message}")
  }

  print_report(report.of(description)) catch e {
    return report_error(3, "the output is incomplete: {e}")
  }

  0
}

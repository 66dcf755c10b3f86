import ./elimination { System }
import ./linkages
import ./reader
import ./report

type Small = Int where -3 <= it <= 3

test "a joint's width is one more than the number of motions that it follows" (
  rows: List<[Small?; 5]>,
  is_motor: [Bool; 5],
) {
  equations = rows.map(row => row.map(n => Integer.from_int(n else 0)))
  system = System.of(equations, copy is_motor[..])
  leads = [0, 1, 2, 3, 4].filter(joint => system.is_free(joint))
  for joint, width in widths(equations, is_motor) {
    followed = leads.count(lead => not system.solution(lead)[joint].is_zero())
    expect width == if leads.has(joint) { 0 } else { followed + 1 }
  }
}

test "a four-bar that's flat only modulo the prime is still controlled" {
  text = report.of(reader.read(linkages.four_bar("A", "1 {prime}", "5 {prime}", d_z: prime)))
  expect text.contains("Pose p: controlled\n") and text.contains("    D = A\n")
  expect text.ends_with("Loop 1: turn x, turn y, shift z\n")
}

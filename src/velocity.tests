import ./reader

test "a loop's equations have whole coefficients, and leave out the other joints" {
  description = reader.read("""
    links a b c d
    hinge A a b
    hinge outside b d
    slider S b c
    hinge B a c
    pose p
    A at 1/2 0 3 axis 0 1 1
    outside at 9 9 9 axis 9 8 7
    S at 5 5 5 axis 1 2 3
    B at 0 1 0 axis 1 0 0
    """)

  steps = loops.find(description.mechanism)[0]
  equations = loop_equations(description.mechanism, description.poses[0], steps)
  expect equations.map(equation => "{equation}") == [
    "[0, 0, 0, -1]",
    "[1, 0, 0, 0]",
    "[1, 0, 0, 0]",
    "[-3, 0, 1, 0]",
    "[-1, 0, 4, 0]",
    "[1, 0, 6, 2]",
  ]
}

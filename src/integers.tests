fn lowest(numbers: [Int]) -> Text {
  wholes = numbers.map(n => Integer.from_int(n))
  "{divide_all(wholes, common_factor(wholes))}"
}

test lowest {
  [6, 0, -9] => "[2, 0, -3]"
  [-4]       => "[-1]"
  [2, 3]     => "[2, 3]"
  [0, 0]     => "[0, 0]"
}

test "the least common multiple is positive" {
  expect lcm(Integer.from_int(-4), Integer.from_int(6)) == Integer.from_int(12)
}

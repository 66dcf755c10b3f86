import ./elimination { System }
import ./fraction { Fraction }

type Small = Int where -2 <= it <= 2
type Width = Size where it <= 3

// Each lead, and the rates in its motion when its own is 1.
fn solutions(system: System) -> List<Text> {
  [0, 1, 2, 3, 4, 5].filter(joint => system.is_free(joint)).map(lead => {
    rates = system.solution(lead)
    "{lead}: {rates.map(rate => Fraction(rate, rates[lead]))}"
  })
}

// A System that's given the equations as they're written is the plain check on an Echelon.
test "any widths give the same leads, rates and redundant equations as solving in order" (
  rows: List<[Small?; 6]>,
  widths: [Width; 6],
  is_motor: [Bool; 6],
) {
  var plain = System(copy is_motor[..]), kept = Echelon(widths.map(width => Size(width)))
  for row in rows {
    equation = row.map(n => Integer.from_int(n else 0))
    expect kept.add(equation) == plain.add(equation)
  }

  expect solutions(System.of(kept.into_equations(), copy is_motor[..])) == solutions(plain)
}

test "a short equation is put into the others, and so is any that this makes short" {
  var kept = Echelon([0, 0, 0, 0])
  for row in [[0, 1, 1, 1], [1, 1, 1, 0], [-2, 1, 0, 0]] {
    expect kept.add(row.map(n => Integer.from_int(n)))
  }

  expect "{kept.into_equations()}" == "[[-2, 1, 0, 0], [3, 0, 1, 0], [-1, 0, 0, 1]]"
}

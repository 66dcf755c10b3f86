fn equation(coefficients: [Int]) -> Equation { coefficients.map(n => Integer.from_int(n)) }

test "a solution is exact, and is led by the first joint" {
  var system = System([false, false, false])
  expect system.add(equation([2, 3, 0])) and system.add(equation([0, 1, -5]))
  expect system.is_free(0) and not system.is_free(1) and not system.is_free(2)
  expect "{system.solution(0)}" == "[15, -10, -2]"
}

test "an equation that follows from the others is redundant" {
  var system = System([false, false, false])
  expect not system.add(equation([0, 0, 0]))
  expect system.add(equation([1, 2, 3])) and system.add(equation([4, 5, 6]))
  expect not system.add(equation([7, 8, 9]))
  expect system.add(equation([7, 8, 10]))
}

test "a motor stays free for as long as it can" {
  var system = System([false, true, true])
  expect system.add(equation([1, 1, 1]))
  expect not system.is_free(0) and system.is_free(1) and system.is_free(2)
  expect system.add(equation([1, 0, 2]))
  expect system.is_free(1) and not system.is_free(2)
}

test "a joint that's stopped stops those that follow it, and no other" {
  var system = System([true, false, false])
  expect system.add(equation([2, 3, 0]))
  system.stop(1)
  expect not system.is_free(0) and not system.is_free(1)
  expect "{system.solution(2)}" == "[0, 0, 1]"
}

type Small = Int where -3 <= it <= 3

test "every solution satisfies every equation" (rows: List<[Small; 5]>, is_motor: [Bool; 5]) {
  var system = System(copy is_motor[..]), rank = 0
  for row in rows {
    if system.add(row.map(n => Integer.from_int(n))) { rank += 1 }
  }

  leads = [0, 1, 2, 3, 4].filter(joint => system.is_free(joint))
  expect leads.size == 5 - rank
  for lead in leads {
    rates = system.solution(lead).map(rate => rate.to_int() else panic("the rates are small"))
    expect rates[lead] > 0
    expect rows.all(row => [0, 1, 2, 3, 4].sum(joint => row[joint] * rates[joint]) == 0)
  }
}

import ./mechanism { Joint }

fn linkage(link_count: Size, ends: [(Size, Size)]) -> Mechanism {
  Mechanism {
    links: List.filled_by(link_count, index => "link{index}"),
    joints: ends.map(((from, to)) => Joint { name: "joint", kind: :hinge, from, to }),
  }
}

fn outline(link_count: Size, ends: [(Size, Size)]) -> Text {
  find(linkage(link_count, ends))
    .map(
      steps => steps.map(step => "{if step.is_forward { "+" } else { "-" }}{step.joint}").join(" ")
    )
    .join(", ")
}

test outline {
  3, [(0, 1), (1, 2)]                         => ""
  2, [(0, 1), (0, 1), (1, 0)]                 => "+0 -1, -0 -2"
  4, [(0, 1), (1, 2), (3, 2), (0, 3)]         => "+0 +1 -2 -3"
  4, [(0, 1), (1, 2), (2, 3), (0, 2), (0, 3)] => "+0 +1 -3, +3 +2 -4"
}

type Link = Int where 0 <= it < 6

test "each loop is closed, and there's one for each joint beyond a tree" (
  extra: List<(Link, Link)>,
) {
  var ends: List<(Size, Size)> = []
  for (from, to) in extra {
    if from != to { ends.push((from, to)) }
  }

  for link in 1..6 { ends.push((link - 1, link)) }
  loops = find(linkage(6, ends))
  expect loops.size == ends.size - 5
  for steps in loops {
    crossings = steps.map(step => {
      (from, to) = ends[step.joint]
      if step.is_forward { (from, to) } else { (to, from) }
    })

    for index, (_, reached) in crossings { expect reached == crossings[(index + 1) % steps.size].0 }
  }
}

// A long loop would make the equations dense, and would name joints that have no part in it.
test "a loop takes the shortest way around, whichever side was declared first" {
  long_side: List<(Size, Size)> = [(0, 2), (2, 3), (3, 4), (4, 1)]
  short_side: List<(Size, Size)> = [(0, 5), (5, 1)]
  sides = each(long_side + short_side, short_side + long_side)
  expect find(linkage(6, sides + [(0, 1)])).map(steps => steps.size) == [6, 3]
}

test "a tree reaches each link once, by a shortest path" {
  branches = tree(linkage(5, [(0, 1), (1, 2), (3, 2), (0, 3), (4, 2)]), 3)
  expect branches.map(branch => (branch.start, branch.end)) == [(3, 2), (3, 0), (2, 1), (2, 4)]
}

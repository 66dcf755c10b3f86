// Finds a mechanism's closed loops, and a tree that reaches all its links.
part proofs/loops

import ./mechanism { Joint, Mechanism }

// Crosses a joint. Going forward leads from its first link to its second.
pub data Step { joint: Size, is_forward: Bool }

// A walk that ends at the link where it began.
pub type Loop = List<Step>

// The step leads from the link `start` to the link `end`.
pub spec fn crosses(step: Step, joints: [Joint], start: Int, end: Int) -> Bool {
  joint = joints.get(step.joint) else return false
  if step.is_forward {
    joint.from == start and joint.to == end
  } else {
    joint.to == start and joint.from == end
  }
}

// Each step begins at the link where the one before it ended.
pub spec fn is_walk(steps: [Step], joints: [Joint], start: Int, end: Int) -> Bool {
  last = steps.last() else return start == end
  joint = joints.get(last.joint) else return false
  previous = if last.is_forward { joint.from } else { joint.to }
  crosses(last, joints, previous, end) and is_walk(steps[..steps.size - 1], joints, start, previous)
}

// The walk ends by crossing a joint backward, to the link where it began.
pub spec fn is_closed(steps: [Step], joints: [Joint]) -> Bool {
  last = steps.last() else return false
  joint = joints.get(last.joint) else return false
  is_walk(steps, joints, joint.from, joint.from)
}

// What crossing each joint forward adds to some quantity, such as how fast a link turns about x.
pub spec data Gains { by_joint: List<Int> }

pub spec fn Gains.at(self, joint: Int) -> Int { @by_joint.get(joint) else 0 }

pub spec fn Gains.along(self, steps: [Step]) -> Int {
  last = steps.last() else return 0
  gain = if last.is_forward { @at(last.joint) } else { -@at(last.joint) }
  @along(steps[..steps.size - 1]) + gain
}

// Each link has a level of the quantity, and each joint's gain is the difference between two.
pub spec fn Gains.fit(self, levels: [Int], joints: [Joint]) -> Bool {
  every index, joint in joints {
    joint.from < levels.size
      and joint.to < levels.size
      and levels[joint.to] - levels[joint.from] == @at(index)
  }
}

// Gains that cancel around these loops are those of some levels. So they cancel around any other.
pub spec fn are_complete(loops: [Loop], mechanism: Mechanism) -> Bool {
  every gains: Gains {
    if every steps in loops { gains.along(steps) == 0 } {
      gains.fit(gains.levels(mechanism), mechanism.joints)
    }
  }
}

pub spec fn are_loops_of(loops: [Loop], mechanism: Mechanism) -> Bool {
  (every steps in loops { is_closed(steps, mechanism.joints) }) and are_complete(loops, mechanism)
}

// The last step crosses a joint that's declared after all the others in the loop, and after all
// those in earlier loops. So no loop repeats another, or is a sum of others.
spec fn ends_with_new_joint(steps: [Step], earlier: [Loop]) -> Bool {
  last = steps.last() else return false
  (every step in steps[..steps.size - 1] { step.joint < last.joint })
    and use_joints_before(earlier, last.joint)
}

spec fn use_joints_before(loops: [Loop], count: Int) -> Bool {
  every steps in loops {
    every step in steps { step.joint < count }
  }
}

// A step, and the link at its far end.
type Exit { step: Step, link: Size }

// Takes the joints in order. One whose links are already connected closes a loop, by the shortest
// path between them. Every other closed loop is a sum of these, so its equations follow from
// theirs.
pub fn find(mechanism: Mechanism) -> List<Loop> {
  claim are_loops_of(result, mechanism)

  // A loop too many would be reported as six redundant constraints that the mechanism doesn't have.
  claim every i, steps in result { ends_with_new_joint(steps, result[..i]) }

  joints = mechanism.joints
  var loops = List<Loop>(), exits = List.filled(mechanism.links.size, List<Exit>())
  for index, joint in joints {
    // The prover can do without most of these steps, but they show why the claims hold. The loops
    // so far are closed, are enough for the joints so far, and each brought in a joint of its own.
    invariant exits.size == mechanism.links.size
    invariant are_real(exits, joints, index)
    invariant are_all_listed(exits, joints, index)
    invariant every steps in loops { is_closed(steps, joints) }
    invariant covers(loops, joints, index)
    invariant use_joints_before(loops, index)
    invariant every i, steps in loops { ends_with_new_joint(steps, loops[..i]) }

    if shortest_path(exits, joint.from, joint.to, joints, index) is some(path) {
      proof loop_covers_joint(loops, joints, index, path)
      loops.push(path + [Step { joint: index, is_forward: false }])
    } else {
      proof bridge_needs_no_loop(loops, joints, index)
    }

    add_exits(edit exits, index, joint)
  }

  loops
}

fn add_exits(edit exits: [List<Exit>], index: Size, joint: Joint) {
  exits[joint.from].push(Exit { step: Step { joint: index, is_forward: true }, link: joint.to })
  exits[joint.to].push(Exit { step: Step { joint: index, is_forward: false }, link: joint.from })
}

// A step, and the links at its two ends.
pub data Branch { start: Size, step: Step, end: Size }

// Reaches each link that's connected to the root, by a shortest path. Each branch starts at the
// root, or where an earlier one ended.
pub fn tree(mechanism: Mechanism, root: Size) -> List<Branch> {
  claim every branch in result {
    crosses(branch.step, mechanism.joints, branch.start, branch.end)
  }

  joints = mechanism.joints
  var exits = List.filled(mechanism.links.size, List<Exit>())
  for index, joint in joints {
    invariant are_real(exits, joints, index)

    add_exits(edit exits, index, joint)
  }

  var branches = List<Branch>(), reached = Set<Size>(), waiting = Deque<Size>()
  reached.add(root)
  waiting.push_back(root)
  while waiting.pop_front() is some(link) {
    invariant every branch in branches { crosses(branch.step, joints, branch.start, branch.end) }

    for exit in exits[link] {
      if reached.has(exit.link) { continue }
      branches.push(Branch { start: link, step: exit.step, end: exit.link })
      reached.add(exit.link)
      waiting.push_back(exit.link)
    }
  }

  branches
}

// Finds a way from one link to another, by the first `_count` joints. It searches outward from the
// goal, so that each link that's reached knows its next step toward it.
fn shortest_path(
  exits: [List<Exit>],
  start: Size,
  goal: Size,
  _joints: [Joint],
  _count: Size,
) -> List<Step>? {
  proved require start != goal and _count <= _joints.size
  proved require are_real(exits, _joints, _count) and are_all_listed(exits, _joints, _count)
  claim if result is some(path) {
    is_walk(path, _joints, start, goal) and every step in path { step.joint < _count }
  } else {
    group(_joints, _count, start) != group(_joints, _count, goal)
  }

  var toward_goal = Map<Size, Exit>(), waiting = Deque<Size>()
  waiting.push_back(goal)
  while not toward_goal.has(start) {
    // Each link that's been reached has a real step to another, so a path can only end at the goal.
    invariant leads_to(goal, toward_goal, _joints, _count)
    invariant every link in waiting.items() { is_reached(link, goal, toward_goal) }
    invariant every other in 0..exits.size {
      waiting.items().has(other) or is_explored(other, exits, goal, toward_goal)
    }

    link = waiting.pop_front() else {
      proof search_stays_in_group(exits, _joints, _count, goal, toward_goal, start)
      proof search_stays_in_group(exits, _joints, _count, goal, toward_goal, goal)
      return none
    }

    for done, exit in exits[link] {
      invariant leads_to(goal, toward_goal, _joints, _count) and is_reached(link, goal, toward_goal)
      invariant every i in 0..done { is_reached(exits[link][i].link, goal, toward_goal) }
      invariant every other in 0..exits.size {
        other == link or waiting.items().has(other) or is_explored(other, exits, goal, toward_goal)
      }

      if exit.link == goal or toward_goal.has(exit.link) { continue }
      back = Step { joint: exit.step.joint, is_forward: not exit.step.is_forward }
      toward_goal[exit.link] = Exit { step: back, link }
      waiting.push_back(exit.link)
    }
  }

  var path = List<Step>(), here = start
  while toward_goal.get(here) is some(exit) {
    invariant is_reached(here, goal, toward_goal) and is_walk(path, _joints, start, here)

    path.push(exit.step)
    here = exit.link
  }

  path
}

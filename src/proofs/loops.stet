// Why the loops that are found are closed, and why there's no need for any other.
part of loops

// The levels of the links can be read back along any walk.
pub proof fn Gains.add_up(
  self,
  levels: [Int],
  joints: [Joint],
  steps: [Step],
  start: Int,
  end: Int,
) {
  require @fit(levels, joints) and is_walk(steps, joints, start, end)
  claim @along(steps) == (levels.get(end) else 0) - (levels.get(start) else 0)

  if steps.last() is some(last) {
    joint = joints[last.joint]
    previous = if last.is_forward { joint.from } else { joint.to }
    @add_up(levels, joints, steps[..steps.size - 1], start, previous)
  }
}

// One link that stands for all those which the first `count` joints connect to this one.
spec fn group(joints: [Joint], count: Int, link: Int) -> Int {
  decreases count

  if count <= 0 or count > joints.size { return link }
  joint = joints[count - 1]
  before = group(joints, count - 1, link)
  if before == group(joints, count - 1, joint.to) {
    group(joints, count - 1, joint.from)
  } else {
    before
  }
}

// Each joint in turn raises the whole group of its second link, by as much as its gain needs.
spec fn Gains.level(self, joints: [Joint], count: Int, link: Int) -> Int {
  decreases count

  if count <= 0 or count > joints.size { return 0 }
  joint = joints[count - 1]
  before = @level(joints, count - 1, link)
  if group(joints, count - 1, link) != group(joints, count - 1, joint.to) { return before }
  rise = @level(joints, count - 1, joint.to) - @level(joints, count - 1, joint.from)
  before + @at(count - 1) - rise
}

pub spec fn Gains.levels(self, mechanism: Mechanism) -> [Int] {
  claim result.size == mechanism.links.size

  range_list(0, mechanism.links.size)
    .map(link => @level(mechanism.joints, mechanism.joints.size, link))
}

spec fn Gains.fit_first(self, joints: [Joint], count: Int) -> Bool {
  every index, joint in joints {
    index >= count
      or @level(joints, count, joint.to) - @level(joints, count, joint.from) == @at(index)
  }
}

// This is `are_complete`, for the first `count` joints.
spec fn covers(loops: [Loop], joints: [Joint], count: Int) -> Bool {
  every gains: Gains {
    if every steps in loops { gains.along(steps) == 0 } { gains.fit_first(joints, count) }
  }
}

proof fn joined_links_share_group(joints: [Joint], count: Int, index: Int) {
  require 0 <= index < count <= joints.size
  claim group(joints, count, joints[index].from) == group(joints, count, joints[index].to)
  decreases count

  if index < count - 1 { joined_links_share_group(joints, count - 1, index) }
}

proof fn Gains.fit_one_more(self, joints: [Joint], count: Int) {
  require 0 <= count < joints.size and @fit_first(joints, count)

  spec next = joints[count]

  require group(joints, count, next.from) != group(joints, count, next.to)
    or @level(joints, count, next.to) - @level(joints, count, next.from) == @at(count)

  claim @fit_first(joints, count + 1)

  prove every index in 0..count {
    @level(joints, count + 1, joints[index].to) - @level(joints, count + 1, joints[index].from)
      == @at(index)
  } by {
    joined_links_share_group(joints, count, index)
  }
}

proof fn bridge_needs_no_loop(loops: [Loop], joints: [Joint], count: Int) {
  require 0 <= count < joints.size and covers(loops, joints, count)
  require group(joints, count, joints[count].from) != group(joints, count, joints[count].to)
  claim covers(loops, joints, count + 1)

  prove every gains: Gains {
    if gains.fit_first(joints, count) { gains.fit_first(joints, count + 1) }
  } by {
    if gains.fit_first(joints, count) { gains.fit_one_more(joints, count) }
  }
}

proof fn Gains.add_up_first(
  self,
  joints: [Joint],
  count: Int,
  steps: [Step],
  start: Int,
  end: Int,
) {
  require @fit_first(joints, count) and is_walk(steps, joints, start, end)
  require every step in steps { step.joint < count }
  claim @along(steps) == @level(joints, count, end) - @level(joints, count, start)

  if steps.last() is some(last) {
    joint = joints[last.joint]
    previous = if last.is_forward { joint.from } else { joint.to }
    @add_up_first(joints, count, steps[..steps.size - 1], start, previous)
  }
}

proof fn loop_covers_joint(loops: [Loop], joints: [Joint], count: Size, path: [Step]) {
  require count < joints.size and covers(loops, joints, count)
  require is_walk(path, joints, joints[count].from, joints[count].to)
  require every step in path { step.joint < count }

  spec closed = path + [Step { joint: count, is_forward: false }]
  claim is_closed(closed, joints)
  claim covers(loops + [closed], joints, count + 1)

  prove every gains: Gains {
    if gains.fit_first(joints, count) and gains.along(closed) == 0 {
      gains.fit_first(joints, count + 1)
    }
  } by {
    if gains.fit_first(joints, count) and gains.along(closed) == 0 {
      gains.add_up_first(joints, count, path, joints[count].from, joints[count].to)

      // The loop cancels, so the levels already differ by the new joint's gain.
      gains.fit_one_more(joints, count)
    }
  }
}

// Each exit crosses one of the first `count` joints.
spec fn are_real(exits: [List<Exit>], joints: [Joint], count: Int) -> Bool {
  every link, ways_out in exits {
    every exit in ways_out {
      exit.step.joint < count and crosses(exit.step, joints, link, exit.link)
    }
  }
}

spec fn has_exit(exits: [List<Exit>], from: Int, to: Int) -> Bool {
  0 <= from < exits.size and any exit in exits[from] { exit.link == to }
}

spec fn are_all_listed(exits: [List<Exit>], joints: [Joint], count: Int) -> Bool {
  every index, joint in joints {
    index >= count
      or (has_exit(exits, joint.from, joint.to) and has_exit(exits, joint.to, joint.from))
  }
}

spec fn is_reached(link: Int, goal: Int, toward_goal: Map<Size, Exit>) -> Bool {
  link == goal or toward_goal.has(link)
}

spec fn leads_to(goal: Int, toward_goal: Map<Size, Exit>, joints: [Joint], count: Int) -> Bool {
  every link, exit in toward_goal {
    exit.step.joint < count
      and crosses(exit.step, joints, link, exit.link)
      and is_reached(exit.link, goal, toward_goal)
  }
}

// If the search has reached this link, it has reached all its neighbors too.
spec fn is_explored(
  link: Int,
  exits: [List<Exit>],
  goal: Int,
  toward_goal: Map<Size, Exit>,
) -> Bool {
  if 0 <= link < exits.size and is_reached(link, goal, toward_goal) {
    every exit in exits[link] { is_reached(exit.link, goal, toward_goal) }
  } else {
    true
  }
}

// A search that has run out of links has reached all of a group, or none of it.
proof fn search_stays_in_group(
  exits: [List<Exit>],
  joints: [Joint],
  count: Int,
  goal: Int,
  toward_goal: Map<Size, Exit>,
  link: Int,
) {
  require count <= joints.size and are_all_listed(exits, joints, count)
  require every other in 0..exits.size { is_explored(other, exits, goal, toward_goal) }
  claim is_reached(group(joints, count, link), goal, toward_goal)
    == is_reached(link, goal, toward_goal)
  decreases count

  if count > 0 {
    joint = joints[count - 1]
    search_stays_in_group(exits, joints, count - 1, goal, toward_goal, link)
    search_stays_in_group(exits, joints, count - 1, goal, toward_goal, joint.from)
    search_stays_in_group(exits, joints, count - 1, goal, toward_goal, joint.to)
  }
}

pub proof fn walk_stays_inside(steps: [Step], mechanism: Mechanism, start: Int, end: Int) {
  require is_walk(steps, mechanism.joints, start, end)
  claim start == end or (0 <= start < mechanism.links.size and 0 <= end < mechanism.links.size)

  if steps.last() is some(last) {
    joint = mechanism.joints[last.joint]
    previous = if last.is_forward { joint.from } else { joint.to }
    walk_stays_inside(steps[..steps.size - 1], mechanism, start, previous)
  }
}

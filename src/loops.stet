// Finds a mechanism's closed loops.
import ./mechanism { Mechanism }

// Crosses a joint. Going forward leads from its first link to its second.
pub data Step { joint: Size, is_forward: Bool }

// A walk that ends at the link where it began.
pub type Loop = List<Step>

// A step, and the link at its far end.
type Exit { step: Step, link: Size }

// Takes the joints in order. One whose links are already connected closes a loop, by the shortest
// path between them. Every other closed loop is a sum of these, so its equations follow from
// theirs.
pub fn find(mechanism: Mechanism) -> List<Loop> {
  var loops = List<Loop>(), exits = List.filled(mechanism.links.size, List<Exit>())
  for index, joint in mechanism.joints {
    forward = Step { joint: index, is_forward: true }
    backward = Step { joint: index, is_forward: false }
    if shortest_path(exits, joint.from, joint.to) is some(path) { loops.push(path + [backward]) }
    exits[joint.from].push(Exit { step: forward, link: joint.to })
    exits[joint.to].push(Exit { step: backward, link: joint.from })
  }

  loops
}

// Searches outward from the goal, so that each link that's reached knows its next step toward it.
fn shortest_path(exits: [List<Exit>], start: Size, goal: Size) -> List<Step>? {
  var toward_goal = Map<Size, Exit>(), waiting = Deque<Size>()
  waiting.push_back(goal)
  while not toward_goal.has(start) {
    link = try waiting.pop_front()
    for exit in exits[link] {
      if exit.link == goal or toward_goal.has(exit.link) { continue }
      back = Step { joint: exit.step.joint, is_forward: not exit.step.is_forward }
      toward_goal[exit.link] = Exit { step: back, link }
      waiting.push_back(exit.link)
    }
  }

  var path = List<Step>(), here = start
  while toward_goal.get(here) is some(exit) {
    path.push(exit.step)
    here = exit.link
  }

  path
}

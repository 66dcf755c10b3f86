import ./linkages
import ./loops
import ./model
import ./reader
import ./velocity

fn freedoms_of(text: Str) -> Freedoms {
  description = reader.read(text)
  (mechanism, pose) = (description.mechanism, description.poses[0])
  equations = velocity.equations(mechanism, loops.find(mechanism), pose)
  solve(mechanism.joints, equations, pose.latched_joints())
}

fn four_bar_counts(motors: Str, b: Str, c: Str) -> Text {
  found = freedoms_of(linkages.four_bar(motors, b, c))
  redundant = found.is_redundant.count(is_redundant => is_redundant)
  driven = found.motions.count(motion => motion.is_driven)
  "{driven} driven, {found.motions.size - driven} held, {redundant} redundant"
}

test four_bar_counts {
  "A", "0 1", "4 1"   => "1 driven, 0 held, 3 redundant"
  "A D", "0 1", "4 1" => "1 driven, 0 held, 3 redundant"
  "A", "1 0", "5 0"   => "1 driven, 1 held, 4 redundant"
  "A D", "1 0", "5 0" => "2 driven, 0 held, 4 redundant"
  "A", "1 1", "3 3"   => "1 driven, 0 held, 3 redundant"
  "D", "1 1", "3 3"   => "0 driven, 1 held, 3 redundant"
}

test "a pose that's off a singular one by a hair isn't singular" {
  hair = "0.{"0".repeat(60)}1"
  expect four_bar_counts("A", "1 {hair}", "5 {hair}") == "1 driven, 0 held, 3 redundant"
}

test "the counts and the verdict match the model's" (seed: u64) {
  sample = model.sample(seed)
  found = freedoms_of(sample.description())
  motion_count = sample.motion_count([])
  held_count = sample.held_motion_count()
  expect found.motions.size == motion_count
  expect found.motions.count(motion => not motion.is_driven) == held_count
  expect found.is_controlled() == (held_count == 0)

  // A joint has five constraints, and each one that isn't redundant takes away a freedom.
  effective = 6 * (sample.link_count - 1) - motion_count
  expect found.is_redundant.count(is_redundant => is_redundant)
    == 5 * sample.joints.size - effective
}

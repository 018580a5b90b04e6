// A team's thread, which is the way that its sled has gone.
import shading { Vec2, vec2 }

pub const ticks_between_points = 10

// This is a journey of ten minutes.
const most_points = 1200

// `thrill` is the team's at the time, so that a thread remembers where the scent was.
pub data Point { at: Vec2, thrill: F32 }

// A person can keep a team out for as long as they like, so a thread mustn't grow without end.
pub type Thread { pub readonly points: List<Point> }
  claim @points.size <= most_points

pub fn Thread.new() -> Thread { Thread { points: [] } }

// Once a thread is full, the snow covers its oldest point for each new one.
pub fn Thread.add(edit self, point: Point) {
  if @points.size == most_points { _ = @points.remove(0) }
  @points.push(point)
}

// A team is let in with its sled still far from the door, so this lays the rest of its way: up the
// harness, whose `joints` begin with the leader, and round the wall. It's all on the scent.
pub fn Thread.run_on_to(edit self, door: Vec2, joints: [Vec2]) {
  claim identical(@points.last()?.at, some(door))

  for joint in reverse joints { @add(Point { at: joint, thrill: 1 }) }

  // The farther a leader is to one side of the doorway, the wider it has to swing.
  porch = door + vec2((joints[0] - door).y.abs() / 3, 0)
  for at in [porch, door] { @add(Point { at, thrill: 1 }) }
}

test "a long thread keeps its newest points" {
  var thread = Thread()
  for k in 1..=1500 { thread.add(Point { at: vec2(F32(k), 0), thrill: 0 }) }
  expect thread.points.map(point => point.at.x) == List.filled_by(1200, k => F32(301 + k))
}

test "a full thread still runs on to its door" {
  var thread = Thread()
  for _ in 0..1200 { thread.add(Point { at: vec2(50, 0), thrill: 0 }) }
  thread.run_on_to(vec2(0, 0), [vec2(10, 6), vec2(15, 6)])
  expect thread.points.size == 1200
  expect thread.points[1195..].map(point => (point.at.x, point.at.y))
    == [(50, 0), (15, 6), (10, 6), (2, 0), (0, 0)]
}

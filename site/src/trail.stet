// The track that a sled has left behind it.
import shading { Vec2, vec2 }

pub const ticks_between_marks = 10

// This is a journey of ten minutes.
const most_marks = 1200

// `thrill` is the team's at the time, so that a track remembers where the scent was.
pub data Mark { at: Vec2, thrill: F32 }

// A person can keep a team out for as long as they like, so a trail mustn't grow without end.
pub type Trail { pub readonly marks: List<Mark> }
  claim @marks.size <= most_marks

pub fn Trail.new() -> Trail { Trail { marks: [] } }

// Once a trail is full, the snow covers its oldest mark for each new one.
pub fn Trail.add(edit self, mark: Mark) {
  if @marks.size == most_marks { _ = @marks.remove(0) }
  @marks.push(mark)
}

// A team is let in with its sled still far from the door, so this lays the rest of its way: up the
// harness, whose `joints` begin with the leader, and round the wall. It's all on the scent.
pub fn Trail.run_on_to(edit self, door: Vec2, joints: [Vec2]) {
  claim identical(@marks.last()?.at, some(door))

  for joint in reverse joints { @add(Mark { at: joint, thrill: 1 }) }

  // The farther a leader is to one side of the doorway, the wider it has to swing.
  porch = door + vec2((joints[0] - door).y.abs() / 3, 0)
  for at in [porch, door] { @add(Mark { at, thrill: 1 }) }
}

test "a long trail keeps its newest marks" {
  var trail = Trail()
  for k in 1..=1500 { trail.add(Mark { at: vec2(F32(k), 0), thrill: 0 }) }
  expect trail.marks.map(mark => mark.at.x) == List.filled_by(1200, k => F32(301 + k))
}

test "a full trail still runs on to its door" {
  var trail = Trail()
  for _ in 0..1200 { trail.add(Mark { at: vec2(50, 0), thrill: 0 }) }
  trail.run_on_to(vec2(0, 0), [vec2(10, 6), vec2(15, 6)])
  expect trail.marks.size == 1200
  expect trail.marks[1195..].map(mark => (mark.at.x, mark.at.y))
    == [(50, 0), (15, 6), (10, 6), (2, 0), (0, 0)]
}

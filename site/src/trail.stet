// The track that a sled has left behind it.
import shading { Vec2 }

pub const ticks_between_marks = 10

// This is a journey of ten minutes.
const most_marks = 1200

// `thrill` is the team's at the time, so that a track remembers where the scent was.
pub data Mark { at: Vec2, thrill: F32 }

// A person can keep a team out for as long as they like, so a trail mustn't grow without end.
pub type Trail { pub readonly marks: List<Mark> }
  claim @marks.size <= most_marks

pub fn Trail.new() -> Trail { Trail { marks: [] } }

// Once a trail is full, the snow covers its oldest mark for each new one.
pub fn Trail.add(edit self, mark: Mark) {
  if @marks.size == most_marks { _ = @marks.remove(0) }
  @marks.push(mark)
}

test "a long trail keeps its newest marks" {
  var trail = Trail()
  for k in 1..=1500 { trail.add(Mark { at: shading.vec2(F32(k), 0), thrill: 0 }) }
  expect trail.marks.map(mark => mark.at.x) == List.filled_by(1200, k => F32(301 + k))
}

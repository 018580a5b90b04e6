// The teams that tests and scripts know by name, and the ways that they play a story with no page.
import shading { Vec2 }
import /site/src/lens { Lens }
import /site/src/ticks
import /site/src/valley { TeamId, Valley }
import /site/src/world { World }

// These are teams of seed 42. Alcor is the nearest to home of all, and Eddy is the last home of the
// three nearest salmon teams.
pub const alcor = TeamId { smell: :bilberry, number: 6 }
pub const eddy = TeamId { smell: :salmon, number: 16 }

pub fn valley_after(seconds: Int, seed: u32 = 1) -> Valley {
  var valley = Valley(seed)
  for _ in 0..seconds * ticks.per_second { valley.step() }
  valley
}

// The valley as the last door opens.
pub fn played_out(take valley: Valley) -> Valley {
  while not valley.is_everyone_home() { valley.step() }
  valley
}

// Plays frames until the last door opens. The usual frame is too short to go a tick past that.
pub fn finish(edit world: World, frame: F32 = 0.025, speed: Int = 1) {
  while not world.valley.is_everyone_home() { world.advance(frame, speed: speed) }
}

// The view glides, even while the storm is paused. So one long paused frame brings it to rest, and
// moves nothing in the valley.
pub fn settle_view(edit world: World) { world.advance(100, speed: 0) }

pub fn pixel_of(place: Vec2, lens: Lens) -> Vec2 {
  lens.uv_of(place) * lens.turn(lens.size) / lens.pixel
}

pub fn tap_place(edit world: World, place: Vec2) {
  world.grant(:select_at(pixel_of(place, world.scene().lens)))
}

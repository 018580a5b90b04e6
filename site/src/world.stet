// The valley as a person watches it, in real time and through a window.
import shading { Vec2, vec2 }
import ./draw/scene { Scene }
import ./lens { Lens }
import ./ticks
import ./valley { Valley }

// The valley is kept up to a tick ahead of the clock, and `lag` is by how many seconds.
pub type World { pub readonly valley: Valley, window: Vec2 = vec2(1600, 900), lag: F32 = 0 }

pub fn World.new(seed: u32) -> World { World { valley: Valley(seed) } }

// The window's size is in the page's pixels.
pub fn World.resize(edit self, window: Vec2) { @window = window.max(vec2(1, 1)) }

pub fn World.advance(edit self, seconds: F32) {
  @lag -= seconds
  while @lag < 0 {
    @valley.step()
    @lag += ticks.seconds
  }
}

pub fn World.scene(self) -> Scene {
  Scene { lens: Lens(@window), time: @valley.time() - @lag, lag: @lag }
}

// The valley as a person watches it, in real time and through a window.
import shading { Vec2, vec2 }
import ./camera { Camera }
import ./draw/scene { Scene }
import ./lens { Lens }
import ./ticks
import ./valley { Valley }

// Something that a person asks for. Places and distances are in the window's pixels.
pub type Wish = bend(at: Vec2, stroke: Vec2) | zoom(about: Vec2, scale: F32, shift: Vec2)

// The valley is kept up to a tick ahead of the clock, and `lag` is by how many seconds.
pub type World {
  pub readonly valley: Valley,
  camera: Camera = Camera(),
  window: Vec2 = vec2(1600, 900),
  lag: F32 = 0,
}

pub fn World.new(seed: u32) -> World { World { valley: Valley(seed) } }

// The window's size is in the page's pixels.
pub fn World.resize(edit self, window: Vec2) { @window = window.max(vec2(1, 1)) }

fn World.lens(self) -> Lens { @camera.lens(@window) }

fn World.place_at(self, pixel: Vec2) -> Vec2 { @lens().place_at(pixel / @window) }

fn World.paces(self, pixels: Vec2) -> Vec2 { @lens().turn(pixels) * @lens().pixel }

pub fn World.grant(edit self, wish: Wish) {
  match wish {
    // A stroke is as strong as it's long on the screen, so the wind still bends from close up.
    :bend(at, stroke) => @valley.bend_wind(@place_at(at), @lens().turn(stroke))
    :zoom(about, scale, shift) => @camera.zoom_about(@place_at(about), scale, @paces(shift))
  }
}

pub fn World.advance(edit self, seconds: F32) {
  @lag -= seconds
  while @lag < 0 {
    @valley.step()
    @lag += ticks.seconds
  }

  @camera.glide(seconds)
}

pub fn World.scene(self) -> Scene {
  Scene { lens: @lens(), time: @valley.time() - @lag, lag: @lag }
}

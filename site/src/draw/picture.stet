// Draws the valley, from the ground up. All that's kept on the GPU is here, and can be made again
// from the valley if the browser takes its GPU away.
import browser
import graphics { Frame }
import shading { white }
import ../valley { Valley }
import ./ribbons { Ribbon }
import ./scene { Scene }

// `tick` is the valley's tick that the GPU was last told about.
pub type Picture { ribbons: List<Ribbon> = [], tick: Int? = none }

pub fn Picture.new() -> Picture { Picture {} }

pub fn Picture.draw(edit self, canvas: HTMLCanvasElement, valley: Valley, scene: Scene) {
  if @tick != valley.tick { @catch_up(valley) }

  var frame = Frame(canvas)
  wash = ribbons.render_wash(edit frame, @ribbons, scene)
  frame.render_to_screen(white, (edit pass) => {
    pass.camera = scene.lens.camera()
    pass.fill_with_alpha(:premultiplied, pixel => pixel.sample(wash, pixel.uv))
    for ribbon in @ribbons { ribbon.draw(edit pass, scene) }
  })
}

fn Picture.catch_up(edit self, valley: Valley) {
  @tick = valley.tick
  @ribbons = valley.households.map(household => Ribbon(household))
}

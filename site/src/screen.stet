// Watches the browser's GPU, and draws with whichever one it has.
import browser
import gpu
import graphics
import ./draw/picture { Picture }
import ./world { World }

// This is none until the browser has answered.
pub var has_gpu: Bool? = none

// A picture is lost with its GPU. These are counted, since a hidden tab has no frame in which to
// see that one has gone before the next has come.
var gpus_lost = 0

// A browser may take its GPU away, as after a long sleep, and then have none for a while.
task find_gpu {
  loop {
    @has_gpu = await gpu.start()
    if @has_gpu == true {
      await gpu.lost()
      @has_gpu = none
      @gpus_lost += 1
    }

    await sleep(2s)
  }
}

// One story's picture, and how many GPUs had been lost when it was made.
pub type Easel { picture: Picture? = none, gpus_lost: Int = 0 }

pub fn Easel.new() -> Easel { Easel {} }

// Only call this while there's a GPU.
pub fn draw(edit easel: Easel, canvas: HTMLCanvasElement, world: World) {
  graphics.resize_to_display(canvas)
  if easel.picture is none or easel.gpus_lost != @gpus_lost {
    easel = Easel { picture: Picture(world.valley), gpus_lost: @gpus_lost }
  }

  if edit easel.picture is some(picture) { picture.draw(canvas, world) }
}
